import test_tabs { css }
import server/scenarios { becomes_true }
import ./account { joined }
import ./main { play }
import ./yard { Yard, guess, open_yard, times }

with scenarios

test "a trainee sees how far off each estimate was, by its own kind's percentage" with test_tabs {
  play(() => {
    (yard, ann) = (open_yard(), joined("ann"))
    yard.set_margin("Calves", 8)
    listed = yard.list("Cows", 3) + yard.list("Calves", 2)
    for i, weight in [630, 558, 600, 93] {
      _ = ann.send(guess(listed[i], Weight.units(weight * 10)))
    }

    for lot in listed { yard.close(lot) }
    tab = ann.open_tab(yard.sale_page())
    expect tab.count(css(".mark")) == 0

    for lot in listed {
      yard.weigh(lot, if lot.kind == "Cows" { 600 } else { 100 })
    }

    expect becomes_true(5s, () => tab.count(css(".reading")) == 5)
    expect tab.texts(css(".mark"))
      == ["Close: 5% heavy", "Missed: 7% light", "Close: Spot on", "Close: 7% light"]
    expect tab.texts(css(".tally dd")) == ["0", "3 of 4", "7% light"]
  })
}

test "an auctioneer sees who has estimated, and what they said only after the weighing"
    with test_tabs {
  play(() => {
    (yard, cy, ann, bo) = (open_yard(), joined("cy"), joined("ann"), joined("bo"))
    listed = yard.list("Ewes", 2)
    _ = (
      cy.send(guess(listed[0], 79)),
      ann.send(guess(listed[0], 70)),
      bo.send(guess(listed[0], 83)),
    )
    _ = ann.send(guess(listed[1], 50))
    yard.close(listed[0])
    tab = yard.auctioneer.open_tab(yard.sale_page())
    tab.click("Lot 1, 3 estimates")
    expect tab.texts(css("td")).filter(it => it != "")
      == ["ann", "Sealed", "bo", "Sealed", "cy", "Sealed"]

    yard.weigh(listed[0], 80)
    expect becomes_true(5s, () => tab.is_visible("80 kg"))
    expect tab.texts(css("td")) == [
      "cy", "79 kg", "Close: 1.3% light",
      "bo", "83 kg", "Close: 3.8% heavy",
      "ann", "70 kg", "Missed: 12.5% light",
    ]
    expect ann.send(Server.board.sheet(listed[0].id)) fails e and e.kind is :forbidden
  })
}

test "a trainee's tally counts what's left to do, and shows the lot that closed last"
    with test_tabs {
  play(() => {
    (yard, ann) = (open_yard(), joined("ann"))
    listed = yard.list("Ewes", 6)
    for i, weight in [103, 90, 100] { _ = ann.send(guess(listed[i], Weight.units(weight * 10))) }
    for i in [3, 1, 0] { yard.close(listed[i]) }
    for lot in listed[..2] { yard.weigh(lot, 100) }
    expect ann.open_tab(yard.sale_page()).texts(css(".tally div"))
      == ["To estimate 2", "Close so far 1 of 2", "Latest: lot 1 3% heavy"]
  })
}

test "a sign-off is announced at the sale where it's earned, and dated by that" with test_tabs {
  play(() => {
    (first, ann) = (open_yard(), joined("ann"))
    _ = first.run(ann, "Ewes", times(9, 100))
    second = first.another_sale(day: "2027-03-08")
    tab = ann.open_tab(second.sale_page())
    _ = second.run(ann, "Ewes", [100])
    expect becomes_true(5s, () => tab.is_visible("Well judged! This sale signed you off on Ewes."))

    _ = first.run(ann, "Ewes", [100])
    tab.visit(first.sale_page())
    expect not tab.has_text(css("main"), "signed you off")
    tab.click("Your progress")
    expect tab.texts(css(".sign-off")) == ["Signed off Mar 8, 2027 at 5%"]
  })
}

test "the nearest estimate is first, even if another's error rounds to the same figure" {
  play(() => {
    (yard, ann, bo) = (open_yard(), joined("ann"), joined("bo"))
    lot = copy yard.list("Cows")[0]
    yard.sell(lot, [(ann, 1_243), (bo, 1_238)], 1_240)
    expect yard.auctioneer.send(Server.board.sheet(lot.id)).attempts.map(it => it.name)
      == ["bo", "ann"]
  })
}
