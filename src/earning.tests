// When a sign-off is earned, kept and lost. Calves start at 5%, and every lot weighs 100 kg.
import calls { Seen }
import tasks
import test_tabs { css, role }
import server/scenarios { TestClient, becomes_true, kill, start, wait }
import ./main { play }
import ./people { invited }
import ./progress { Standing, standing_of }
import ./scale
import ./sign_off
import ./yard { guess, open_yard }

with scenarios

fn times(count: Int, estimate: Int) -> List<Int> { List.filled(count, estimate) }

fn calves(trainee: TestClient) -> Standing { standing_of(trainee, "Calves") }

test "loosening the percentage doesn't sign off someone who has missed their latest ten"
    with test_tabs {
  play(() => {
    (yard, (ann, ann_id)) = (open_yard(), invited("ann"))
    _ = yard.run(ann, "Calves", times(10, 107) + times(10, 130))
    yard.set_margin("Calves", 7)
    tab = ann.open_tab("/trainees/{ann_id}")
    expect tab.count(css(".sign-off")) == 0
    expect tab.is_visible("0 of 10 close. 8 more close in a row will do it.")
  })
}

const one_miss_too_many = times(4, 100) + times(3, 130) + times(4, 100)

test "nor does withdrawing an old miss" {
  play(() => {
    (yard, (ann, _)) = (open_yard(), invited("ann"))
    listed = yard.run(ann, "Calves", one_miss_too_many + times(10, 130))
    yard.withdraw(listed[4])
    expect calves(ann).sign_off is none
  })
}

test "an auctioneer revokes a sign-off from a mistyped percentage, and another can be earned"
    with test_tabs {
  play(() => {
    (yard, (ann, ann_id)) = (open_yard(), invited("ann"))
    yard.set_margin("Calves", 25)
    _ = yard.run(ann, "Calves", times(10, 120))
    yard.set_margin("Calves", 5)
    mistaken = calves(ann).sign_off else panic("she should have kept it")
    expect mistaken.margin == 25

    record = "/trainees/{ann_id}/{mistaken.id.kind_id}"
    expect not ann.open_tab(record).is_visible("Revoke sign-off")
    expect ann.send(Server.sign_off.revoke(Seen.of(mistaken.id))) fails e and e.kind is :forbidden

    tab = yard.ruth.open_tab(record)
    tab.click("Revoke sign-off")
    expect tab.is_visible("Revoke ann's sign-off on Calves?")
    tab.click("Cancel")
    expect calves(ann).sign_off == mistaken
    tab.click("Revoke sign-off")
    tab.click("Revoke")
    expect tab.count(css(".sign-off")) == 0 and not tab.is_visible("Revoke sign-off")
    expect yard.revoke(mistaken) fails e and e.message == "That sign-off has already been revoked."

    _ = yard.run(ann, "Calves", times(7, 100))
    expect calves(ann).sign_off is none
    _ = yard.run(ann, "Calves", [100])
    expect yard.revoke(mistaken) fails e and e.code == "changed_elsewhere"
    expect calves(ann).sign_off?.margin == 5
  })
}

test "an old screen can't revoke a newer sign-off, even one with the same lots and percentage"
    with test_tabs {
  play(() => {
    (yard, (ann, ann_id)) = (open_yard(), invited("ann"))
    listed = yard.run(ann, "Calves", times(10, 100))
    first = calves(ann).sign_off
    tab = yard.ruth.open_tab("/trainees/{ann_id}/{yard.kind("Calves").id}")
    tab.click("Revoke sign-off")

    // The screen may hear of both changes, of just their outcome, or of neither.
    (pause, later_pause) = each((5s, 5s), (0s, 5s), (0s, 0s))
    yard.revoke(first)
    wait(pause)
    yard.correct(listed[0], 100, 101)
    wait(later_pause)
    second = calves(ann).sign_off
    expect second?.lot_ids == first?.lot_ids

    if tab.is_visible(role(:button, "Revoke")) { tab.click("Revoke") }
    expect yard.revoke(first) fails e and e.code == "changed_elsewhere"
    expect calves(ann).sign_off == second
  })
}

test "a sign-off that's revoked as it stops standing doesn't return with its evidence" {
  play(() => {
    (yard, (ann, _)) = (open_yard(), invited("ann"))
    listed = yard.run(ann, "Calves", times(8, 100) + times(3, 130))
    on_screen = calves(ann).sign_off
    yard.correct(listed[0], 100, 120)
    yard.revoke(on_screen)
    yard.correct(listed[0], 120, 100)
    expect calves(ann).sign_off is none
  })
}

test "when two revokes race a reading, just one works, and never on a newer sign-off" {
  play(() => {
    (yard, (sam, _), (ann, _)) = (open_yard(), invited("sam", :auctioneer), invited("ann"))
    _ = yard.run(ann, "Calves", times(10, 100))
    lot = copy yard.list("Calves")[0]
    _ = ann.send(guess(lot, 100))
    yard.close(lot)
    first = calves(ann).sign_off else panic("she should have one")
    calls = [Server.sign_off.revoke(Seen.of(first.id)), Server.scale.weigh(yard.seen(lot), 100)]
    simulate(only: [], () => {
      replies = tasks.map_index(3, i => {
        if i == 2 { sam.post_call(calls[0]) } else { yard.ruth.post_call(calls[i]) }
      })

      expect replies[1].status() == 200 and replies.count(reply => reply.status() == 200) == 2

      // If the revoke came first, the reading earned her another.
      if calves(ann).sign_off is some(second) { expect second.lot_ids.last() == lot.id }
    })
  })
}
