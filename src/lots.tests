import calls { Edit, Seen }
import test_tabs { css }
import server/scenarios { becomes_true, wait }
import ./account { joined }
import ./main { play }
import ./yard { Yard, guess, open_yard }

with scenarios

test "an auctioneer lists runs of lots, and a trainee sees them arrive in order" with test_tabs {
  play(() => {
    yard = open_yard()
    (tab, ann) =
      (yard.auctioneer.open_tab(yard.sale_page()), joined("ann").open_tab(yard.sale_page()))
    expect ann.is_visible("No lots have been listed yet.") and not ann.is_visible("Add lots")

    tab.click("Add lots")
    tab.type("Kind", "Ewes")
    tab.type("First lot number", "9")
    tab.type("How many lots", "2")
    tab.click("Add to the sale")
    expect tab.is_visible("Added lots 9 to 10.") and tab.value("First lot number") == "11"
    tab.type("Kind", "Cows")
    tab.type("First lot number", "2")
    tab.type("Description (optional)", "Hereford")
    tab.click("Add to the sale")

    expect becomes_true(5s, () => ann.texts(css(".ear-tag")) == ["Lot 2", "Lot 9", "Lot 10"])
    expect ann.texts(css(".lot-name")) == ["Cows Hereford", "Ewes", "Ewes"]
    ann.click(css("button", text: "Ewes"))
    expect ann.texts(css(".ear-tag")) == ["Lot 9", "Lot 10"]
  })
}

test "a trainee who is watching one kind still sees its lots after it's renamed" with test_tabs {
  play(() => {
    yard = open_yard()
    _ = (yard.list("Ewes"), yard.list("Cows"))
    tab = joined("ann").open_tab(yard.sale_page())
    tab.click(css("button", text: "Cows"))
    yard.rename("Cows", "Cull cows")
    expect becomes_true(5s, () => tab.is_visible(css("button", text: "Cull cows")))
    expect tab.is_visible("Estimate for lot 2")
  })
}

type Upset = nothing_changes | kind_renamed | lot_moved | lot_removed | link_mistyped

test "one filter is always marked as chosen, and the lots shown are just the ones that it names"
    with test_tabs {
  play(() => {
    yard = open_yard()
    (_, cow) = (yard.list("Ewes"), copy yard.list("Cows")[0])
    tab = joined("ann").open_tab("{yard.sale_page()}?kind=Cows")
    match each(Upset.all) {
      :nothing_changes => {}
      :kind_renamed => yard.rename("Cows", "Cull cows")
      :lot_moved => yard.move(cow, "Heifers")
      :lot_removed => yard.remove(cow)
      :link_mistyped => tab.visit("{yard.sale_page()}?kind=Cow")
    }

    wait(5s)
    chosen = tab.texts(css(".segmented [aria-pressed=true]"))
    expect chosen.size == 1
    expect tab.texts(css(".lot-name")) == yard.lines()
      .map(it => it.entry.listing.kind)
      .filter(it => chosen[0] == "All" or it == chosen[0])
  })
}

test "a run that reaches a number in use is refused whole, but another sale may use it" {
  play(() => {
    yard = open_yard()
    run = Run { kind_id: yard.kind("Ewes").id, first: 1, count: 5, note: "" }
    yard.auctioneer.send(Server.lots.add(yard.sale_id, Run { ..run, first: 4, count: 1 }))
    expect yard.auctioneer.send(Server.lots.add(yard.sale_id, run)) fails e
      and e.message == "This sale already has a lot 4."
    expect yard.auctioneer.send(Server.lots.add(yard.sale_id, Run { ..run, first: 9_998 })) fails e
      and e.message == "Lot numbers only go up to 9999."
    expect yard.lines().size == 1

    yard.auctioneer.send(Server.lots.add(yard.another_sale().sale_id, run))
    expect joined("ann").send(Server.lots.add(yard.sale_id, Run { ..run, first: 20 })) fails e
      and e.kind is :forbidden
  })
}

test "a sale or a kind can't be removed while it has lots" {
  play(() => {
    yard = open_yard()
    _ = yard.list("Ewes")
    sale = yard.auctioneer.send(Server.sales.one(yard.sale_id))
    expect yard.auctioneer.send(Server.sales.remove(Seen.of(sale))) fails e
      and e.message == "This sale has lots, so it can't be removed."
    expect yard.auctioneer.send(Server.kinds.remove(Seen.of(yard.kind("Ewes")))) fails e
      and e.message == "There are lots of that kind, so it can't be removed."
  })
}

test "a lot's kind is changed, and an estimate for what it used to be is stopped" with test_tabs {
  play(() => {
    (yard, ann) = (open_yard(), joined("ann"))
    lot = copy yard.list("Ewes")[0]
    tab = yard.auctioneer.open_tab("/lots/{lot.id}")
    tab.click("Change kind, count or description")
    tab.type(css("select"), "Lambs")
    tab.type("Description", "Texel")
    tab.click("Save")
    expect tab.texts(css("hgroup")) == ["Lambs Texel"]
    expect ann.send(guess(lot, 70)) fails e and e.code == "changed_elsewhere"

    change = Edit.of(
      Details { kind_id: yard.kind("Lambs").id, head: 1, note: "Texel" },
      Details { kind_id: "yaks", head: 1, note: "" },
    )
    expect yard.auctioneer.send(Server.lots.update(lot.id, change)) fails e and e.kind is :not_found
    expect ann.send(Server.lots.update(lot.id, change)) fails e and e.kind is :forbidden
  })
}

test "a lot can be removed only while it's open and nobody has estimated it" with test_tabs {
  play(() => {
    (yard, ann) = (open_yard(), joined("ann"))
    listed = yard.list("Ewes", 3)
    _ = ann.send(guess(listed[0], 70))
    yard.close(listed[1])
    expect yard.remove(listed[0]) fails e
      and e.message == "Someone has estimated lot 1, so withdraw it instead."
    expect yard.remove(listed[1]) fails e
      and e.message == "Lot 2 has closed, so withdraw it instead."

    tab = yard.auctioneer.open_tab("/lots/{listed[2].id}")
    tab.click("Remove lot")
    tab.click("Remove")
    expect tab.texts(css(".ear-tag")) == ["Lot 1", "Lot 2"]
    expect ann.send(guess(listed[2], 70)) fails e and e.message == "That lot has been removed."
  })
}

test "a withdrawn lot keeps its number, and leaves its sale with nothing to finish" {
  play(() => {
    yard = open_yard()
    yard.withdraw(yard.list("Ewes")[0])
    run = Run { kind_id: yard.kind("Ewes").id, first: 1, count: 1, note: "" }
    expect yard.auctioneer.send(Server.lots.add(yard.sale_id, run)) fails e
      and e.message == "This sale already has a lot 1."

    summary = copy yard.auctioneer.send(Server.sales.list())[0]
    expect (summary.open, summary.closed, summary.weighed) == (0, 0, 0)
  })
}
