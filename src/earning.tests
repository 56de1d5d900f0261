// When a sign-off is earned, kept and lost. Calves start at 5%, and every lot weighs 100 kg.
import calls { Seen }
import tasks
import test_tabs { css, role }
import server/scenarios { TestClient, kill, start, wait }
import ./account
import ./main { play }
import ./people { invited }
import ./progress
import ./scale
import ./sign_off
import ./standings { Standing }
import ./yard { Yard, guess, open_yard, standing_of, times }

with scenarios

fn calves(trainee: TestClient) -> Standing { standing_of(trainee, "Calves") }

test "loosening the percentage doesn't sign off someone who has missed their latest ten"
    with test_tabs {
  play(() => {
    (yard, (ann, ann_id)) = (open_yard(), invited("ann"))
    _ = yard.run(ann, "Calves", times(10, 107) + times(10, 130))
    yard.set_margin("Calves", 7)
    tab = ann.open_tab("/trainees/{ann_id}")
    expect tab.count(css(".sign-off")) == 0
    expect tab.is_visible("0 of 10 close. 8 more close in a row will do it.")
  })
}

// What her progress screen says about calves: the badge, if there is one, and then the score.
fn card(ann: TestClient) -> List<Text> {
  tab = ann.open_tab("/trainees/{ann.send(Server.account.my_id())}")
  said = tab.texts(css(".sign-off")) + tab.texts(css(".score"))[..1]
  tab.close()
  said
}

test "a looser percentage gives no sign-off by itself, and the page says that it takes one more"
    with test_tabs {
  play(() => {
    (yard, (ann, _)) = (open_yard(), invited("ann"))
    _ = yard.run(ann, "Calves", times(10, 107))
    yard.set_margin("Calves", 7)
    expect card(ann) == ["10 of 10 close. One more close estimate will do it."]

    last = copy yard.queue(ann, "Calves", [107])[0]
    expect card(ann) == ["9 of 9 close, 1 waiting. The sign-off is only waiting for the scale."]
    yard.weigh(last, 100)
    expect card(ann)
      == ["Signed off Mar 1, 2027 at 7%", "10 of 10 close. Still up to the standard."]
  })
}

test "nothing but a real change to a closed lot of hers, of that kind, gives a sign-off" {
  play(() => {
    (yard, (ann, _), (bo, _)) = (open_yard(), invited("ann"), invited("bo"))
    listed = yard.run(ann, "Calves", times(11, 107))
    yard.withdraw(listed[0])
    yard.set_margin("Calves", 7)

    yard.withdraw(listed[0])
    for kind in ["Cows", "Calves"] { yard.move(listed[0], kind) }
    yard.move(listed[1], "Calves")
    yard.correct(listed[1], 100, 100)
    _ = (yard.run(bo, "Calves", [100]), yard.run(ann, "Cows", [100]))
    open = copy yard.list("Calves")[0]
    _ = ann.send(guess(open, 100))
    for kind in ["Cows", "Calves"] { yard.move(open, kind) }
    yard.withdraw(open)
    _ = yard.queue(ann, "Calves", [100])
    kill()
    start([])
    expect calves(ann).sign_off is none

    yard.correct(listed[1], 100, 101)
    expect calves(ann).sign_off?.margin == 7
  })
}

const one_miss_too_many = times(4, 100) + times(3, 130) + times(4, 100)

test "withdrawing an old miss doesn't sign off someone who has missed their latest ten" {
  play(() => {
    (yard, (ann, _)) = (open_yard(), invited("ann"))
    listed = yard.run(ann, "Calves", one_miss_too_many + times(10, 130))
    yard.withdraw(listed[4])
    expect calves(ann).sign_off is none
  })
}

test "withdrawing a miss, or moving it to another kind, signs her off if the latest ten then pass" {
  play(() => {
    (yard, (ann, _)) = (open_yard(), invited("ann"))
    listed = yard.run(ann, "Calves", one_miss_too_many)
    expect calves(ann).sign_off is none
    if each(true, false) { yard.withdraw(listed[4]) } else { yard.move(listed[4], "Cows") }
    expect calves(ann).sign_off?.margin == 5
  })
}

test "a lot that's moved into the kind can make up the ten" {
  play(() => {
    (yard, (ann, _)) = (open_yard(), invited("ann"))
    mislisted = copy yard.run(ann, "Cows", [100])[0]
    _ = yard.run(ann, "Calves", times(9, 100))
    yard.move(mislisted, "Calves")
    expect calves(ann).sign_off?.lot_ids.first() == mislisted.id
  })
}

test "a sign-off keeps its percentage through a tighter one, later misses and a restart"
    with test_tabs {
  play(() => {
    (yard, (ann, _)) = (open_yard(), invited("ann"))
    _ = yard.run(ann, "Calves", times(10, 104))
    yard.set_margin("Calves", 3)
    badge = "Signed off Mar 1, 2027 at 5%"
    expect card(ann) == [badge, "0 of 10 close. That's below today's tighter standard."]
    _ = yard.run(ann, "Calves", times(10, 130))
    kill()
    start([])
    expect card(ann) == [badge, "0 of 10 close. Form has slipped since the sign-off."]
  })
}

test "a sign-off counts only while eight of its own ten stand" with test_tabs {
  play(() => {
    (yard, (ann, _)) = (open_yard(), invited("ann"))
    listed = yard.run(ann, "Calves", times(8, 100) + times(2, 130))
    _ = yard.another_sale(day: "2027-03-08").run(ann, "Calves", times(10, 130))
    signed_off: List<Text> = [
      "Signed off Mar 1, 2027 at 5%",
      "0 of 10 close. Form has slipped since the sign-off.",
    ]
    not_signed_off: List<Text> = ["0 of 10 close. 8 more close in a row will do it."]

    yard.correct(listed[0], 100, 120)
    expect card(ann) == not_signed_off
    expect ann.send(Server.progress.earned_at(yard.sale_id)).is_empty()
    yard.correct(listed[0], 120, 100)
    expect card(ann) == signed_off
    yard.withdraw(listed[8])
    expect card(ann) == signed_off
    yard.move(listed[1], "Cows")
    expect card(ann) == not_signed_off
  })
}

test "a new sign-off replaces one that has stopped standing, which then doesn't return" {
  play(() => {
    (yard, (ann, _)) = (open_yard(), invited("ann"))
    listed = yard.run(ann, "Calves", times(8, 100) + times(2, 130))
    later = yard.another_sale(day: "2027-03-08")
    _ = later.run(ann, "Calves", times(10, 100))
    expect calves(ann).sign_off?.sale_id == yard.sale_id

    yard.correct(listed[0], 100, 120)
    expect calves(ann).sign_off?.sale_id == later.sale_id
    yard.correct(listed[0], 120, 100)
    expect calves(ann).sign_off?.sale_id == later.sale_id
  })
}

test "a queue at the scale costs her nothing, and the deciding ten end at the newest reading" {
  is_upward = each(true, false)
  play(() => {
    (yard, (ann, _)) = (open_yard(), invited("ann"))
    listed = yard.queue(ann, "Calves", times(8, 100) + times(5, 130))
    for lot in if is_upward { listed } else { listed.reversed() } {
      yard.weigh(lot, 100)
      expect (calves(ann).sign_off is not none) == (is_upward and lot.number >= 10)
    }
  })
}

test "a lot that's left waiting doesn't hold up eight that are close, and counts once it's weighed" {
  play(() => {
    (yard, (ann, _)) = (open_yard(), invited("ann"))
    listed = yard.queue(ann, "Calves", times(10, 100))
    for lot in listed.filter(it => it.number != 5) {
      yard.weigh(lot, 100)
      expect (calves(ann).sign_off is not none) == (lot.number == 10)
    }

    for lot in listed[..2] { yard.withdraw(lot) }
    expect calves(ann).sign_off is none
    yard.weigh(listed[4], 100)
    expect calves(ann).sign_off?.id.serial == 1
  })
}

test "an auctioneer revokes a sign-off from a mistyped percentage, and another can be earned"
    with test_tabs {
  play(() => {
    (yard, (ann, ann_id)) = (open_yard(), invited("ann"))
    yard.set_margin("Calves", 25)
    _ = yard.run(ann, "Calves", times(10, 120))
    yard.set_margin("Calves", 5)
    mistaken = calves(ann).sign_off else panic("she should have kept it")
    expect mistaken.margin == 25

    record = "/trainees/{ann_id}/{mistaken.id.kind_id}"
    expect not ann.open_tab(record).is_visible("Revoke sign-off")
    expect ann.send(Server.sign_off.revoke(Seen.of(mistaken.id))) fails e and e.kind is :forbidden

    tab = yard.auctioneer.open_tab(record)
    tab.click("Revoke sign-off")
    expect tab.is_visible("Revoke ann's sign-off on Calves?")
    tab.click("Cancel")
    expect calves(ann).sign_off == mistaken
    tab.click("Revoke sign-off")
    tab.click("Revoke")
    expect tab.count(css(".sign-off")) == 0 and not tab.is_visible("Revoke sign-off")
    expect yard.revoke(mistaken) fails e and e.message == "That sign-off has already been revoked."

    _ = yard.run(ann, "Calves", times(7, 100))
    expect calves(ann).sign_off is none
    _ = yard.run(ann, "Calves", [100])
    expect yard.revoke(mistaken) fails e and e.code == "changed_elsewhere"
    expect calves(ann).sign_off?.margin == 5
  })
}

test "an old screen can't revoke a newer sign-off, even one with the same lots and percentage"
    with test_tabs {
  play(() => {
    (yard, (ann, ann_id)) = (open_yard(), invited("ann"))
    listed = yard.run(ann, "Calves", times(10, 100))
    first = calves(ann).sign_off
    tab = yard.auctioneer.open_tab("/trainees/{ann_id}/{yard.kind("Calves").id}")
    tab.click("Revoke sign-off")

    // The screen may hear of both changes, of just their outcome, or of neither.
    (pause, later_pause) = each((5s, 5s), (0s, 5s), (0s, 0s))
    yard.revoke(first)
    wait(pause)
    yard.correct(listed[0], 100, 101)
    wait(later_pause)
    second = calves(ann).sign_off
    expect second?.lot_ids == first?.lot_ids

    if tab.is_visible(role(:button, "Revoke")) { tab.click("Revoke") }
    expect yard.revoke(first) fails e and e.code == "changed_elsewhere"
    expect calves(ann).sign_off == second
  })
}

test "a sign-off that's revoked as it stops standing doesn't return with its evidence" {
  play(() => {
    (yard, (ann, _)) = (open_yard(), invited("ann"))
    listed = yard.run(ann, "Calves", times(8, 100) + times(3, 130))
    on_screen = calves(ann).sign_off
    yard.correct(listed[0], 100, 120)
    yard.revoke(on_screen)
    yard.correct(listed[0], 120, 100)
    expect calves(ann).sign_off is none
  })
}

test "when two revokes race a reading, just one works, and never on a newer sign-off" {
  play(() => {
    (yard, (sam, _), (ann, _)) = (open_yard(), invited("sam", :auctioneer), invited("ann"))
    _ = yard.run(ann, "Calves", times(10, 100))
    lot = copy yard.queue(ann, "Calves", [100])[0]
    first = calves(ann).sign_off else panic("she should have one")
    calls = [Server.sign_off.revoke(Seen.of(first.id)), Server.scale.weigh(yard.seen(lot), 100)]
    simulate(only: [], () => {
      replies = tasks.map_index(3, i => {
        if i == 2 { sam.post_call(calls[0]) } else { yard.auctioneer.post_call(calls[i]) }
      })

      expect replies[1].status() == 200 and replies.count(reply => reply.status() == 200) == 2

      // If the revoke came first, the reading earned her another.
      if calves(ann).sign_off is some(second) { expect second.lot_ids.last() == lot.id }
    })
  })
}
