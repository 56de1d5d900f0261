// Finishing a sale. Most scenes begin with yesterday's sale, and its lots are ewes.
import calls { Edit }
import tasks
import test_tabs { BrowserTab, css, open_blank_tab, role }
import server/scenarios { TestClient, becomes_true, wait }
import ../share/measures { Weight }
import ./account { joined, sign_in_by_form }
import ./board
import ./lots { Listing }
import ./main { play }
import ./people { invited }
import ./scale
import ./state { Reading, Stage }
import ./yard { Yard, guess, open_yard, standing_of, tab_abroad, times }

with scenarios

fn yesterdays_sale() -> Yard {
  yard = open_yard()
  yard.set_day("2027-02-28")
  yard
}

// Lot 1 read 100, lot 2 is waiting, lots 3 and 4 are open, and lot 5 is withdrawn. Ann estimated
// 104 for each of the first three.
fn day_ends(yard: Yard, ann: TestClient) -> List<Listing> {
  listed = yard.list("Ewes", 5)
  for lot in listed[..3] { _ = ann.send(guess(lot, 104)) }
  for lot in listed[..2] { yard.close(lot) }
  yard.weigh(listed[0], 100)
  yard.withdraw(listed[4])
  listed
}

fn stages(yard: Yard) -> List<Stage> { yard.lines().map(line => line.entry.stage) }

fn all_gone_but_lot_one(count: Int = 5) -> List<Stage> {
  [Stage.weighed(Reading { weight: 100 })] + List.filled(count - 1, Stage.withdrawn)
}

fn sam() -> TestClient { invited("sam", :auctioneer).0 }

test "the leftovers are withdrawn, and are then like any other withdrawn lots" {
  play(() => {
    (yard, ann) = (yesterdays_sale(), joined("ann"))
    listed = day_ends(yard, ann)
    while_waiting = yard.seen(listed[1])
    expect yard.leftovers().map(it => (it.number, it.is_waiting))
      == [(2, true), (3, false), (4, false)]
    yard.finish()
    expect stages(yard) == all_gone_but_lot_one()

    ewes = standing_of(ann, "Ewes")
    expect ewes.close_count == 1 and ewes.latest.map(it => it.number) == [1]
    for lot in listed[1..3] {
      expect yard.auctioneer.send(Server.board.sheet(lot.id)).attempts.map(it => it.estimate)
        == [none]
    }

    expect ann.send(guess(listed[3], 104)) fails e and e.message == "Lot 4 has been withdrawn."
    expect yard.auctioneer.send(Server.scale.weigh(while_waiting, 100)) fails e
      and e.message == "Lot 2 has been withdrawn."
    expect yard.leftovers() fails e and e.message == "This sale has no lots left to withdraw."

    yard.correct(listed[0], 100, 104)
    expect stages(yard)[0] == :weighed(Reading { weight: 104, first_typed: 100 })
  })
}

table Meddling | reason: Str {
  weigh        | "Lot 2 has been weighed"
  list         | "Lot 6 has been listed"
  close        | "Lot 3 has been closed"
  recount      | "Lot 4 has been edited"
  move         | "Lot 2 has been edited"
  describe     | "Lot 3 has been edited"
  withdraw     | "Lot 3 has been withdrawn"
  remove       | "Lot 4 has been removed"
  swap         | "Lot 4 has been removed"
  relist       | "Lot 4 has been removed"
}

fn meddle(yard: Yard, listed: [Listing], how: Meddling) {
  if how is :remove | :swap | :relist { yard.remove(listed[3]) }

  match how {
    :weigh => yard.weigh(listed[1], 100)
    :list | :swap => _ = yard.list("Ewes")
    :close => yard.close(listed[2])
    :recount => _ = yard.recount(listed[3], 2)
    :move => yard.move(listed[1], "Cows")
    :describe => yard.describe(listed[2], "Suffolk")
    :withdraw => yard.withdraw(listed[2])
    :remove => {}
    :relist => yard.paste("4, Ewes")
  }
}

test "a confirmation is refused, with the reason, once a leftover has changed" {
  how = each(Meddling.all)
  play(() => {
    yard = yesterdays_sale()
    listed = day_ends(yard, joined("ann"))
    shown = yard.leftovers()
    meddle(yard.worked_by(sam()), listed, how)
    before = yard.lines()
    expect yard.auctioneer.send(yard.finishing(shown)) fails e
      and e.message == "{how.reason} since you were asked, so nothing was changed."
    expect yard.lines() == before
  })
}

test "estimates, kinds and other lots may change without stopping a confirmation" {
  play(() => {
    (yard, ann) = (yesterdays_sale(), joined("ann"))
    listed = day_ends(yard, ann)
    shown = yard.leftovers()

    _ = ann.send(guess(listed[3], 104))
    _ = ann.send(guess(listed[2], none, was: 104))
    for lot in [listed[0], listed[4]] { yard.describe(lot, "Suffolk") }
    _ = yard.another_sale().list("Ewes")
    yard.edit_kind("Ewes", name: "Gimmers", margin: 7)

    yard.auctioneer.send(yard.finishing(shown))
    expect stages(yard) == all_gone_but_lot_one()
  })
}

test "a confirmation can't be bent to reach another sale, a weighed lot or just some leftovers" {
  play(() => {
    yard = yesterdays_sale()
    (listed, other) = (day_ends(yard, joined("ann")), yard.another_sale())
    _ = other.list("Ewes")
    (ours, theirs, before) = (yard.leftovers(), other.leftovers(), yard.lines())
    weighed = Leftover { ..ours[0], id: listed[0].id, number: 1 }
    bent: List<List<Leftover>> = [
      theirs,
      ours + theirs,
      [weighed] + ours,
      ours[1..],
      ours + ours,
      [],
    ]
    for shown in bent {
      expect yard.auctioneer.send(yard.finishing(shown)) fails e and e.code == "changed_elsewhere"
    }

    expect yard.lines() == before and stages(other) == [:open]
  })
}

test "someone who estimated a leftover can't finish the sale after a promotion" {
  play(() => {
    (yard, (ann, ann_id)) = (yesterdays_sale(), invited("ann"))
    listed = day_ends(yard, ann)
    yard.auctioneer.send(Server.people.set_role(ann_id, :auctioneer))
    as_ann = yard.worked_by(account.signed_in("ann"))
    for lot in listed[1..3] {
      before = yard.lines()
      expect as_ann.finish() fails e
        and e.message
          == "You estimated lot {lot.number}, so another auctioneer has to finish this sale."
      expect yard.lines() == before
      yard.withdraw(lot)
    }

    as_ann.finish()
    expect stages(yard) == all_gone_but_lot_one()
  })
}

test "when a reading races a confirmation, just one of them is saved" {
  play(() => {
    yard = yesterdays_sale()
    (listed, weigher) = (day_ends(yard, joined("ann")), sam())
    (finishing, weighing) =
      (yard.finishing(yard.leftovers()), Server.scale.weigh(yard.seen(listed[1]), 90))
    simulate(only: [], () => {
      replies = tasks.map_index(2, i => {
        if i == 0 { yard.auctioneer.post_call(finishing) } else { weigher.post_call(weighing) }
      })

      expect replies.count(reply => reply.status() == 200) == 1
      if replies[0].status() == 200 {
        expect stages(yard) == all_gone_but_lot_one()
      } else {
        expect stages(yard)[1..] == [:weighed(Reading { weight: 90 }), :open, :open, :withdrawn]
      }
    })
  })
}

test "a crash or a failing disk leaves a sale finished or untouched" {
  play(() => {
    yard = yesterdays_sale()
    _ = day_ends(yard, joined("ann"))
    (before, finishing) = (stages(yard), yard.finishing(yard.leftovers()))
    reply = simulate(() => yard.auctioneer.post_call(finishing))
    expect stages(yard) == all_gone_but_lot_one()
      or (reply.end != :status(200) and stages(yard) == before)
  })
}

fn signed_off_lots(yard: Yard, trainee: TestClient, kind: Str) -> List<Int> {
  held = standing_of(trainee, kind).sign_off else return []
  listed = yard.lines().map(line => line.entry.listing)
  listed.filter(lot => held.lot_ids.has(lot.id)).map(lot => lot.number)
}

const two_misses: List<Weight> = [100, 100, 120, 120, 100, 100, 100, 100, 100, 100, 100]

test "finishing gives the sign-off that a waiting lot was holding up" {
  play(() => {
    (yard, ann) = (yesterdays_sale(), joined("ann"))
    _ = yard.run(ann, "Ewes", two_misses, waiting: [2])
    expect standing_of(ann, "Ewes").sign_off is none
    yard.finish()
    expect signed_off_lots(yard, ann, "Ewes") == [1, 3, 4, 5, 6, 7, 8, 9, 10, 11]
    expect standing_of(ann, "Ewes").sign_off?.margin == 5
  })
}

test "finishing can sign off several trainees, and on several kinds" {
  play(() => {
    (yard, ann, bo) = (yesterdays_sale(), joined("ann"), joined("bo"))
    _ = yard.run(ann, "Ewes", two_misses, waiting: [2])
    _ = yard.run(ann, "Cows", two_misses, waiting: [13])
    _ = yard.run(bo, "Ewes", two_misses, waiting: [24])
    yard.finish()
    signed_off = [(ann, "Ewes"), (ann, "Cows"), (bo, "Ewes")].map(
      ((who, kind)) => signed_off_lots(yard, who, kind)
    )
    expect signed_off.map(ten => ten.first()) == [some(1), some(12), some(23)]
  })
}

test "a sign-off is decided once all the leftovers have gone, so it remembers none of them" {
  play(() => {
    // With just one of lots 4 and 5 gone, the ten from lot 2 would pass, and have the other.
    (yard, ann) = (yesterdays_sale(), joined("ann"))
    _ = yard.run(ann, "Ewes", [120, 100, 100, 100, 100, 120] + times(6, 100), waiting: [4, 5])
    yard.finish()
    expect signed_off_lots(yard, ann, "Ewes") == [1, 2, 3, 6, 7, 8, 9, 10, 11, 12]
  })
}

test "an open leftover gives no sign-off, and nor does a waiting one that she skipped" {
  play(() => {
    (yard, ann, bo) = (yesterdays_sale(), joined("ann"), joined("bo"))
    _ = yard.run(ann, "Ewes", times(10, 107))
    yard.set_margin("Ewes", 7)
    _ = ann.send(guess(yard.list("Ewes")[0], 100))
    _ = yard.queue(bo, "Ewes", [100])
    _ = yard.queue(ann, "Cows", [100])
    yard.finish()
    expect standing_of(ann, "Ewes").sign_off is none
  })
}

fn asked(yard: Yard) -> BrowserTab {
  tab = yard.auctioneer.open_tab(yard.sale_page())
  tab.click("Finish sale")
  tab
}

fn says(tab: BrowserTab, counts: Str) -> Bool {
  tab.is_visible(
    "{counts} waiting for the scale. Finishing withdraws every leftover lot. This can't be undone."
  )
}

test "an auctioneer is asked first, and a finished sale moves to the earlier ones" with test_tabs {
  play(() => {
    (yard, ann) = (yesterdays_sale(), invited("ann"))
    _ = day_ends(yard, ann.0)
    (before, tab) = (yard.lines(), asked(yard))
    expect says(tab, "2 lots are open and 1 is")
    tab.click("Cancel")
    expect yard.lines() == before

    tab.click("Finish sale")
    tab.set_network(each(:ok, :lost_request(1), :lost_reply(1), :repeat(5s)))
    tab.click("Withdraw and finish")
    wait(45s)
    tab.set_network(:ok)
    expect tab.texts(css(".stage")) == ["Weighed"] + List.filled(4, Text("Withdrawn"))
    expect tab.texts(css(".reading")) == ["Scale 100 kg"]
    expect not tab.is_visible("Finish sale")
      and not tab.has_text(css("body"), "nothing was changed")

    tab.click("Sales")
    expect tab.count(css(".sale-card")) == 0
    expect tab.texts(css("td")) == ["Store sale", "Feb 28, 2027", "1"]
    expect ann.0.open_tab("/trainees/{ann.1}").texts(css(".score strong")).has("1 of 1 close.")
  })
}

test "a question that's out of date is refused with the reason, and can be asked again"
    with test_tabs {
  play(() => {
    yard = yesterdays_sale()
    listed = day_ends(yard, joined("ann"))
    tab = asked(yard)
    yard.worked_by(sam()).weigh(listed[1], 100)
    wait(each(0s, 5s))  // Her screen may or may not have heard of it.
    expect says(tab, "2 lots are open and 1 is")
    tab.click("Withdraw and finish")
    expect tab.is_visible("Lot 2 has been weighed since you were asked, so nothing was changed.")
    expect stages(yard)[2..4] == [:open, :open]

    tab.click("Finish sale")
    expect says(tab, "2 lots are open and none are")
    tab.click("Withdraw and finish")
    expect tab.texts(css(".stage")) == ["Weighed", "Weighed", "Withdrawn", "Withdrawn", "Withdrawn"]
  })
}

test "she's told why even if another auctioneer has finished the sale meanwhile" with test_tabs {
  play(() => {
    yard = yesterdays_sale()
    _ = day_ends(yard, joined("ann"))
    tab = asked(yard)
    yard.worked_by(sam()).finish()
    wait(5s)
    tab.click("Withdraw and finish")
    expect tab.is_visible("Lot 2 has been withdrawn since you were asked, so nothing was changed.")
  })
}

test "a new estimate and a corrected reading don't stop the question that's showing"
    with test_tabs {
  play(() => {
    (yard, ann) = (yesterdays_sale(), joined("ann"))
    listed = day_ends(yard, ann)
    tab = asked(yard)
    _ = ann.send(guess(listed[3], 104))
    yard.worked_by(sam()).correct(listed[0], 100, 104)
    wait(5s)
    tab.click("Withdraw and finish")
    expect stages(yard)[1..] == List.filled(4, Stage.withdrawn)
    expect ann.open_tab(yard.sale_page()).texts(css(".mark")) == ["Close: Spot on"]
  })
}

test "changes that have been undone don't stop the question that's showing" with test_tabs {
  play(() => {
    yard = open_yard()
    listed = yard.list("Ewes", 2)
    tab = asked(yard)
    yard.remove(yard.list("Ewes")[0])
    for head in [2, 1] { _ = yard.recount(listed[0], head) }
    wait(each(0s, 5s))  // Her screen may or may not have heard of them.
    tab.click("Withdraw and finish")
    expect stages(yard) == [:withdrawn, :withdrawn]
  })
}

test "finishing is for auctioneers, takes no notice of the filter, and doesn't lock the sale"
    with test_tabs {
  play(() => {
    (yard, ann) = (yesterdays_sale(), joined("ann"))
    (_, other) = (day_ends(yard, ann), yard.another_sale())
    _ = (yard.list("Cows"), other.list("Ewes"))
    expect not ann.open_tab(yard.sale_page()).is_visible("Finish sale")
    expect ann.send(Server.leftovers.list(yard.sale_id)) fails e and e.kind is :forbidden
    expect ann.send(yard.finishing(yard.leftovers())) fails e and e.kind is :forbidden

    tab = yard.auctioneer.open_tab(yard.sale_page())
    tab.click("Cows")
    expect tab.texts(css(".ear-tag")) == ["Lot 6"]
    tab.click("Finish sale")
    expect says(tab, "3 lots are open and 1 is")
    tab.click("Withdraw and finish")
    expect stages(yard) == all_gone_but_lot_one(count: 6) and stages(other) == [:open]
    expect not tab.is_visible("Finish sale")

    _ = yard.list("Ewes")
    expect becomes_true(5s, () => tab.is_visible("Finish sale"))
  })
}

fn opened_in(zone: Str, yard: Yard) -> BrowserTab {
  tab = tab_abroad("admin", yard.sale_page(), zone: zone)
  expect tab.is_visible("Add lots")
  tab
}

test "a sale that's still to come can't be finished, but one of its lots can be withdrawn"
    with test_tabs {
  play(() => {
    yard = open_yard().another_sale("Spring ewes", "2027-03-08")
    _ = yard.list("Ewes", 2)
    tab = yard.auctioneer.open_tab(yard.sale_page())
    expect tab.is_visible("Add lots") and not tab.is_visible("Finish sale")

    _ = joined("ann").send(guess(yard.lines()[0].entry.listing, 70))
    tab.visit("/lots/{yard.lines()[0].entry.listing.id}")
    tab.click("Withdraw lot")
    tab.click("Withdraw")
    expect stages(yard) == [:withdrawn, :open]
  })
}

test "a sale's day comes to Auckland before London, and the question gives its name and day"
    with test_tabs {
  zone = each("Pacific/Auckland", "Europe/London")
  play(() => {
    yard = open_yard().another_sale("Spring ewes", "2027-03-08")
    _ = yard.list("Ewes", 2)
    wait(6 * 24h + 14h)  // From 09:00 UTC on 1 March to 23:00 on the 7th.
    tab = opened_in(zone, yard)
    expect tab.is_visible("Finish sale") == (zone == "Pacific/Auckland")

    wait(26h)
    tab.click("Finish sale")
    expect tab.texts(css("dialog :is(h2, p)")) == [
      "Finish this sale: Spring ewes, March 8, 2027?",
      "2 lots are open and none are waiting for the scale. "
        + "Finishing withdraws every leftover lot. This can't be undone.",
    ]
  })
}

// How far each is ahead of UTC in early March.
table Zone | id: Str            | minutes_ahead: Int {
  honolulu | "Pacific/Honolulu" | -600
  london   | "Europe/London"    | 0
  kolkata  | "Asia/Kolkata"     | 330
  auckland | "Pacific/Auckland" | 780
}

type DayOfMarch = Int where 2 <= it <= 4

test "a screen offers Finish sale from its sale's day onward, by the reader's calendar" (
  zone: Zone,
  sale_day: DayOfMarch,
  today: DayOfMarch,
) with test_tabs {
  set_time_limit(5m)
  play(() => {
    yard = open_yard().another_sale(day: "2027-03-0{sale_day}")
    _ = yard.list("Ewes", 2)
    wait(today * 24h - 9h - zone.minutes_ahead * 1m - 5m)  // Until five to midnight there.
    tab = opened_in(zone.id, yard)
    expect tab.is_visible("Finish sale") == (today >= sale_day)
    wait(10m)
    expect tab.is_visible("Finish sale") == (today + 1 >= sale_day)
  })
}
