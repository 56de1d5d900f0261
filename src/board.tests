import test_tabs { css }
import server/scenarios { becomes_true }
import ./account { joined }
import ./main { play }
import ./yard { guess, open_yard }

with scenarios

test "a trainee sees how far off each estimate was, by its own kind's percentage" with test_tabs {
  play(() => {
    (yard, ann) = (open_yard(), joined("ann"))
    yard.set_margin("Calves", 8)
    listed = yard.list("Cows", 3) + yard.list("Calves", 2)
    for i, weight in [630, 558, 600, 93] {
      _ = ann.send(guess(listed[i], Weight.units(weight * 10)))
    }

    for lot in listed { yard.close(lot) }
    tab = ann.open_tab(yard.sale_page())
    expect tab.count(css(".mark")) == 0

    for lot in listed {
      yard.weigh(lot, if lot.kind == "Cows" { 600 } else { 100 })
    }

    expect becomes_true(5s, () => tab.count(css(".reading")) == 5)
    expect tab.texts(css(".mark"))
      == ["Close: 5% heavy", "Missed: 7% light", "Close: Spot on", "Close: 7% light"]
    expect tab.texts(css(".tally dd")) == ["0", "4", "3 of 4"]
  })
}

test "an auctioneer sees who has estimated, and what they said only after the weighing"
    with test_tabs {
  play(() => {
    (yard, cy, ann, bo) = (open_yard(), joined("cy"), joined("ann"), joined("bo"))
    listed = yard.list("Ewes", 2)
    _ = (
      cy.send(guess(listed[0], 79)),
      ann.send(guess(listed[0], 70)),
      bo.send(guess(listed[0], 83)),
    )
    _ = ann.send(guess(listed[1], 50))
    yard.close(listed[0])
    tab = yard.ruth.open_tab(yard.sale_page())
    tab.click("Lot 1, 3 estimates")
    expect tab.texts(css("td")).filter(it => it != "")
      == ["ann", "Sealed", "bo", "Sealed", "cy", "Sealed"]

    yard.weigh(listed[0], 80)
    expect becomes_true(5s, () => tab.is_visible("80 kg"))
    expect tab.texts(css("td")) == [
      "cy", "79 kg", "Close: 1.3% light",
      "bo", "83 kg", "Close: 3.8% heavy",
      "ann", "70 kg", "Missed: 12.5% light",
    ]
    expect ann.send(Server.board.sheet(listed[0].id)) fails e and e.kind is :forbidden
  })
}
