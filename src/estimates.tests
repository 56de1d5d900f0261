import calls { Edit }
import test_tabs { css }
import server/scenarios { becomes_true, wait }
import ./account { joined }
import ./main { play }
import ./people { invited }
import ./progress
import ./scale
import ./yard { guess, open_yard, times }

with scenarios

const too_late = "Lot 1 has closed, so that estimate came too late."

test "a trainee enters an estimate, changes it and takes it back" with test_tabs {
  play(() => {
    (yard, ann) = (open_yard(), joined("ann"))
    _ = yard.list("Ewes", 2)
    tab = ann.open_tab(yard.sale_page())
    for typed in ["70", "72.5"] {
      tab.type("Estimate for lot 2", typed)
      expect tab.texts(css(".weight-form button")) == ["Save", "Save"]
      tab.click("Save lot 2")
      expect tab.texts(css(".weight-form button")) == ["Save", "Saved"]
    }

    expect yard.estimates_of(ann) == [none, some(72.5)]
    tab.type("Estimate for lot 2", each("-5", "heavy", "70.25"))
    tab.click("Save lot 2")
    expect tab.count(css(".field-error")) == 1 and yard.estimates_of(ann) == [none, some(72.5)]

    tab.type("Estimate for lot 2", "")
    tab.click("Save lot 2")
    expect yard.estimates_of(ann) == [none, none]
  })
}

test "a saved 385 comes back as 385" with test_tabs {
  play(() => {
    (yard, ann) = (open_yard(), joined("ann"))
    lot = copy yard.list("Cows")[0]
    (tab, field) = (ann.open_tab(yard.sale_page()), "Estimate for lot 1")
    for typed in ["380.5", "1200", "385"] {
      tab.type(field, typed)
      for _ in 0..2 {
        tab.click("Save lot 1")
        expect tab.value(field) == typed and tab.is_visible("Saved")
      }
    }

    tab.reload()
    expect tab.value(field) == "385" and tab.is_visible("Saved")
    _ = ann.send(guess(lot, 390, was: 385))
    wait(5s)
    expect tab.value(field) == "390" and tab.is_visible("Saved")

    yard.close(lot)
    yard.weigh(lot, 385)
    ruths = yard.auctioneer.open_tab("/lots/{lot.id}")
    ruths.click("Correct the reading")
    expect ruths.value("True weight (kg)") == "385"
    ruths.visit("/kinds")
    expect ruths.value("Within (%)") == "5"
    ruths.click("Edit Cows")
    expect ruths.value("Close means within (%)") == "5"
  })
}

test "an auctioneer sees how many estimates are in, and nobody sees another's" with test_tabs {
  play(() => {
    (yard, ann, bo) = (open_yard(), joined("ann"), joined("bo"))
    listed = yard.list("Cows", 3)
    _ = ann.send(guess(listed[0], 611))
    _ = bo.send(guess(listed[0], 587))
    _ = bo.send(guess(listed[1], 590))
    yard.close(listed[0])
    yard.close(listed[1])

    (ruths, anns) = (yard.auctioneer.open_tab(yard.sale_page()), ann.open_tab(yard.sale_page()))
    expect ruths.texts(css(".estimate-count")) == ["2 estimates", "1 estimate", "0 estimates"]
    expect anns.texts(css(".estimate")) == ["You said 611 kg", "You said nothing"]
  })
}

test "an estimate from an old screen is refused, and the trainee is told" with test_tabs {
  play(() => {
    (yard, ann) = (open_yard(), joined("ann"))
    lot = copy yard.list("Ewes")[0]
    tab = ann.open_tab(yard.sale_page())
    tab.type("Estimate for lot 1", "70")
    tab.set_network(:late_request(2s))
    tab.click("Save lot 1")
    yard.close(lot)
    expect becomes_true(10s, () => tab.has_text(css("body"), too_late))
    expect tab.texts(css(".estimate")) == ["You said nothing"]
  })
}

test "once a lot closes, an estimate can't be entered, changed or taken back" {
  play(() => {
    (yard, ann, bo) = (open_yard(), joined("ann"), joined("bo"))
    lot = copy yard.list("Ewes")[0]
    _ = ann.send(guess(lot, 60))
    yard.close(lot)
    if each(false, true) { yard.weigh(lot, 70) }

    expect bo.send(guess(lot, 70)) fails e and e.message == too_late
    expect ann.send(guess(lot, 70, was: 60)) fails e and e.message == too_late
    expect ann.send(guess(lot, none, was: 60)) fails e and e.message == too_late
    expect yard.estimates_of(ann) == [some(60)] and yard.estimates_of(bo) == [none]
  })
}

test "an estimate whose reply is lost as the lot closes still counts" with test_tabs {
  play(() => {
    (yard, ann) = (open_yard(), joined("ann"))
    lot = copy yard.list("Ewes")[0]
    tab = ann.open_tab(yard.sale_page())
    tab.type("Estimate for lot 1", "70")
    tab.set_network(:lost_reply(1))
    tab.click("Save lot 1")
    yard.close(lot)
    wait(45s)
    expect tab.texts(css(".estimate")) == ["You said 70 kg"]
    expect not tab.has_text(css("body"), "too late")
  })
}

test "a save that's behind doesn't overwrite a newer estimate" {
  play(() => {
    (yard, ann) = (open_yard(), joined("ann"))
    lot = copy yard.list("Ewes")[0]
    _ = ann.send(guess(lot, 75))
    expect ann.send(guess(lot, 70)) fails e and e.code == "changed_elsewhere"
  })
}

test "an auctioneer can't estimate, or weigh a lot that they estimated as a trainee" {
  play(() => {
    (yard, (ann, ann_id)) = (open_yard(), invited("ann"))
    lot = copy yard.list("Ewes")[0]
    expect yard.auctioneer.send(guess(lot, 70)) fails e
      and e.message == "Only trainees enter estimates."

    _ = ann.send(guess(lot, 70))
    yard.auctioneer.send(Server.people.set_role(ann_id, :auctioneer))
    yard.close(lot)
    expect ann.send(Server.scale.weigh(yard.seen(lot), 70)) fails e
      and e.message == "You estimated this lot, so another auctioneer has to weigh it."
  })
}

test "a trainee who is promoted can't sign themselves off by getting rid of a miss" {
  play(() => {
    (yard, (ann, ann_id)) = (open_yard(), invited("ann"))
    miss = copy yard.run(ann, "Ewes", [100, 100, 100, 120, 120, 120] + times(5, 100))[3]
    yard.auctioneer.send(Server.people.set_role(ann_id, :auctioneer))

    if each(false, true) {
      expect ann.send(Server.scale.withdraw(yard.seen(miss))) fails e
        and e.message == "You estimated this lot, so another auctioneer has to withdraw it."
    } else {
      expect ann.send(yard.editing(miss, kind: "Lambs")) fails e
        and e.message == "You estimated this lot, so another auctioneer has to change its kind."
    }

    expect ann.send(Server.progress.report(ann_id)).standings.all(it => it.sign_off is none)
    expect ann.send(yard.editing(miss, note: "Suffolk"))
      == lots.Details { kind_id: yard.kind("Ewes").id, head: 1, note: "Suffolk" }
  })
}
