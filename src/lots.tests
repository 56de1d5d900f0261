import calls { Seen }
import test_tabs { css }
import server/scenarios { becomes_true }
import ./account { joined }
import ./main { play }
import ./sales { on_day }
import ./yard { open_yard }

with scenarios

test "an auctioneer lists runs of lots, and a trainee sees them arrive in order" with test_tabs {
  play(() => {
    yard = open_yard()
    (tab, ann) = (yard.ruth.open_tab(yard.sale_page()), joined("ann").open_tab(yard.sale_page()))
    expect ann.is_visible("No lots have been listed yet.") and not ann.is_visible("Add lots")

    tab.click("Add lots")
    tab.type("Kind", "Ewes")
    tab.type("First lot number", "9")
    tab.type("How many lots", "2")
    tab.click("Add to the sale")
    expect tab.is_visible("Added lots 9 to 10.") and tab.value("First lot number") == "11"
    tab.type("Kind", "Cows")
    tab.type("First lot number", "2")
    tab.type("Description (optional)", "Hereford")
    tab.click("Add to the sale")

    expect becomes_true(5s, () => ann.texts(css(".ear-tag")) == ["Lot 2", "Lot 9", "Lot 10"])
    expect ann.texts(css(".lot-name")) == ["Cows Hereford", "Ewes", "Ewes"]
    ann.click(css("button", text: "Ewes"))
    expect ann.texts(css(".ear-tag")) == ["Lot 9", "Lot 10"]
  })
}

test "a run that reaches a number in use is refused whole, but another sale may use it" {
  play(() => {
    yard = open_yard()
    run = Run { kind_id: yard.kind("Ewes").id, first: 1, count: 5, note: "" }
    yard.ruth.send(Server.lots.add(yard.sale_id, Run { ..run, first: 4, count: 1 }))
    expect yard.ruth.send(Server.lots.add(yard.sale_id, run)) fails e
      and e.message == "This sale already has a lot 4."
    expect yard.ruth.send(Server.lots.add(yard.sale_id, Run { ..run, first: 9_998 })) fails e
      and e.message == "Lot numbers only go up to 9999."
    expect yard.lines().size == 1

    yard.ruth.send(Server.lots.add(yard.ruth.send(Server.sales.add(on_day("Other"), :kg)), run))
    expect joined("ann").send(Server.lots.add(yard.sale_id, Run { ..run, first: 20 })) fails e
      and e.kind is :forbidden
  })
}

test "a sale or a kind can't be removed while it has lots" {
  play(() => {
    yard = open_yard()
    _ = yard.list("Ewes")
    sale = yard.ruth.send(Server.sales.one(yard.sale_id))
    expect yard.ruth.send(Server.sales.remove(Seen.of(sale))) fails e
      and e.message == "This sale has lots, so it can't be removed."
    expect yard.ruth.send(Server.kinds.remove(Seen.of(yard.kind("Ewes")))) fails e
      and e.message == "There are lots of that kind, so it can't be removed."
  })
}
