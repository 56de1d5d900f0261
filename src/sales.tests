import test_tabs { css }
import server/scenarios { wait }
import ./account { joined, signed_in }
import ./main { play }
import ./yard { on_day }

with scenarios

test "an auctioneer starts a sale for today, renames it and removes it" with test_tabs {
  play(() => {
    tab = signed_in("admin").open_tab("/")
    tab.click("New sale")
    tab.type("Name", "Store sale")
    tab.type("The scale reads in", "lb")
    tab.click("Start the sale")
    expect tab.is_visible("Monday, March 1, 2027 · Weights in lb")

    tab.click("More for this sale")
    tab.click("Change name or day")
    tab.type("Name", "Spring sale")
    tab.click("Save")
    expect tab.texts(css("h1")) == ["Spring sale"]

    tab.click("More for this sale")
    tab.click("Remove sale")
    tab.click("Remove")
    expect tab.address() == "/" and tab.has_text(css("main"), "No sale is coming up.")
  })
}

test "sales to come are listed soonest first, and earlier ones latest first" with test_tabs {
  play(() => {
    ruth = signed_in("admin")
    for details in [
      on_day("Next week", "2027-03-08"),
      on_day("Last week", "2027-02-22"),
      on_day("This week"),
      on_day("Last year", "2026-12-01"),
    ] {
      _ = ruth.send(Server.sales.add(details, :kg))
    }

    tab = joined("ann").open_tab("/")
    expect tab.texts(css(".sale-card h2")) == ["This week", "Next week"]
    expect tab.texts(css(".sale-card hgroup p")) == ["Today", "Monday, March 8, 2027"]
    expect tab.texts(css("td a")) == ["Last week", "Last year"]
    expect not tab.is_visible("New sale")
  })
}

test "a list that's left open overnight stops calling yesterday's sale today's" with test_tabs {
  play(() => {
    ruth = signed_in("admin")
    for details in [on_day("Monday"), on_day("Tuesday", "2027-03-02")] {
      _ = ruth.send(Server.sales.add(details, :kg))
    }

    tab = joined("ann").open_tab("/")
    tab.hide()
    wait(24h)
    tab.show()
    expect tab.texts(css(".sale-card hgroup")) == ["Tuesday Today"]
    expect tab.texts(css("td a")) == ["Monday"]
  })
}

test "a trainee can't start, change or remove a sale" {
  play(() => {
    (ann, details) = (joined("ann"), on_day("Store sale"))
    id = signed_in("admin").send(Server.sales.add(details, :kg))
    seen = Seen.of(ann.send(Server.sales.one(id)))
    expect ann.send(Server.sales.add(details, :kg)) fails e and e.kind is :forbidden
    expect ann.send(Server.sales.remove(seen)) fails e and e.kind is :forbidden
    expect ann.send(Server.sales.update(id, Edit.of(details, on_day("Mine")))) fails e
      and e.kind is :forbidden
  })
}
