// What happens when a pen has been miscounted.
import calls { Edit }
import tasks
import test_tabs { css }
import server/scenarios { TestClient, wait }
import ../share/measures { Weight }
import ./account { joined }
import ./board
import ./lots { Listing }
import ./main { play }
import ./people { invited }
import ./scale
import ./standings { Standing }
import ./yard { Yard, guess, open_yard, standing_of }

with scenarios

fn lambs(trainee: TestClient) -> Standing { standing_of(trainee, "Lambs") }

// Ten pens of 10 each read 400. The trainee says 40 for the first `right`, and then `wrong`.
fn ten_pens(yard: Yard, trainee: TestClient, right: Int, wrong: Weight = 50) -> List<Listing> {
  List.filled_by(10, i => yard.sell_pen(10, 400, [(trainee, if i < right { 40 } else { wrong })]))
}

test "a recount suspends a sign-off and shows both counts, until it's put back" with test_tabs {
  play(() => {
    (yard, (ann, ann_id)) = (open_yard(), invited("ann"))
    pen = copy ten_pens(yard, ann, 8)[0]
    earned = lambs(ann).sign_off else panic("she should have one")
    tabs = [
      ann.open_tab(yard.sale_page()),
      ann.open_tab("/trainees/{ann_id}/{yard.kind("Lambs").id}"),
      yard.auctioneer.open_tab(yard.sale_page()),
      yard.auctioneer.open_tab("/lots/{pen.id}"),
    ]

    for head in [1, 8] {
      _ = yard.recount(pen, head)
      wait(5s)
      for tab in tabs {
        expect tab.texts(css(".recount")) == ["Weighed as 10 head, now {head}"]
      }
    }

    expect tabs[0].texts(css(".mark"))[0] == "Missed: 20% light" and lambs(ann).sign_off is none

    _ = yard.recount(pen, 10)
    wait(5s)
    expect lambs(ann).sign_off == earned
    for tab in tabs { expect tab.count(css(".recount")) == 0 }
  })
}

test "withdrawing a recounted pen drops its reading, its first count and its mark" with test_tabs {
  play(() => {
    (yard, ann) = (open_yard(), joined("ann"))
    pen = yard.recount(yard.sell_pen(12, 504, [(ann, 42)]), 11)
    tab = ann.open_tab(yard.sale_page())
    expect tab.texts(css(".reading strong, .recount, .mark"))
      == ["45.8 kg a head", "Weighed as 12 head, now 11", "Missed: 8.3% light"]

    yard.withdraw(pen)
    wait(5s)
    expect tab.texts(css(".lot-name, .figure, .recount, .mark"))
      == ["Lambs, 11 head", "You said 42 kg a head"]
    expect tab.texts(css(".tally dd")) == ["0", "0 of 0"]
    expect yard.auctioneer.open_tab("/lots/{pen.id}").texts(css("td")) == ["ann", "Sealed", ""]
  })
}

test "recounting a weighed lot can give a sign-off" {
  play(() => {
    (yard, ann) = (open_yard(), joined("ann"))
    pens = ten_pens(yard, ann, 7)
    if each(false, true) { _ = yard.recount(pens[9], 9) }
    expect lambs(ann).sign_off is none
    _ = yard.recount(pens[9], 8)
    expect lambs(ann).sign_off?.margin == 5
  })
}

test "no other recount gives a sign-off, and nor does an unchanged count" {
  play(() => {
    (yard, ann) = (open_yard(), joined("ann"))
    pens = ten_pens(yard, ann, 0, wrong: 42.8)
    others = yard.list("Lambs", 3, head: 10)
    for pen in others { _ = ann.send(guess(pen, 40)) }
    yard.close(others[1])
    yard.withdraw(others[2])
    yard.set_margin("Lambs", 7)  // Her deciding ten now pass.

    for pen in others { _ = yard.recount(pen, 9) }
    _ = yard.recount(pens[0], 10)
    expect lambs(ann).sign_off is none
    _ = yard.recount(pens[0], 9)
    expect lambs(ann).sign_off?.margin == 7
  })
}

test "a recount leaves estimates sealed and as they were, and refuses old screens" {
  play(() => {
    (yard, (ann, ann_id), bo) = (open_yard(), invited("ann"), joined("bo"))
    twelve = copy yard.list("Lambs", head: 12)[0]
    _ = ann.send(guess(twelve, 42))
    while_twelve = yard.seen(twelve)
    eleven = yard.recount(twelve, 11)
    expect yard.estimates_of(ann) == [some(42)]
    expect yard.auctioneer.send(Server.board.sheet(eleven.id)).attempts.map(it => it.estimate)
      == [none]
    expect bo.send(guess(twelve, 42)) fails e and e.code == "changed_elsewhere"
    expect yard.auctioneer.send(Server.scale.close(while_twelve)) fails e
      and e.code == "changed_elsewhere"

    yard.close(eleven)
    expect yard.weigh(eleven, 10.9) fails e and e.kind is :invalid
    yard.weigh(eleven, 11)
    expect yard.recount(eleven, 12) fails e
      and e.message == "With 12 head, the average weight would be less than 1."
    expect yard.correct(twelve, 11, 462) fails e and e.code == "changed_elsewhere"
    yard.correct(eleven, 11, 462)
    expect lambs(ann).latest[0].mark?.error == 0 and lambs(ann).latest[0].first_head is none

    yard.auctioneer.send(Server.people.set_role(ann_id, :auctioneer))
    expect yard.worked_by(ann).recount(eleven, 10) fails e
      and e.message == "You estimated this lot, so another auctioneer has to recount it."
  })
}

test "when a recount races a reading, that's refused or else shows the count that it went by" {
  play(() => {
    (yard, (sam, _)) = (open_yard(), invited("sam", :auctioneer))
    pen = copy yard.list("Lambs", head: 12)[0]
    yard.close(pen)
    recount = yard.worked_by(sam).editing(pen, head: 11)
    weighing = Server.scale.weigh(yard.seen(pen), 504)
    simulate(only: [], () => {
      replies = tasks.map_index(2, i => {
        if i == 0 { sam.post_call(recount) } else { yard.auctioneer.post_call(weighing) }
      })

      now = copy yard.lines()[0].entry
      expect replies[0].status() == 200 and now.listing.head == 11
      match now.stage {
        :weighed(reading) => expect replies[1].status() == 200 and reading.first_head == 12
        else => expect replies[1].contains("changed_elsewhere")
      }
    })
  })
}

test "an auctioneer recounts a lot from its sheet, and a correction keeps the first count"
    with test_tabs {
  play(() => {
    yard = open_yard()
    tab = yard.auctioneer.open_tab("/lots/{yard.sell_pen(12, 504, []).id}")
    tab.click("Change kind, count or description")
    for head in ["0", "501", "2.5", "11"] {
      tab.type("Head count", head)
      tab.click("Save")
      expect tab.count(css(".field-error")) == if head == "11" { 0 } else { 1 }
    }

    tab.click("Correct the reading")
    tab.type("Total for all 11 head (kg)", "462")
    tab.click("Save")
    expect tab.texts(css(".reading"))
      == ["Scale 42 kg a head 462 kg in all was 504 kg Weighed as 12 head, now 11"]
  })
}
