import test_tabs { css }
import server/scenarios
import ./account { joined, signed_in }
import ./main { play }
import ./samples { Spelling }

with scenarios

test "an auctioneer starts with the usual kinds, and adds, edits and removes some" with test_tabs {
  play(() => {
    tab = signed_in("admin").open_tab("/kinds")
    tab.click("Start with cattle and sheep")
    tab.type("New kind", "Bulls")
    tab.type("Within (%)", "7.5")
    tab.click("Add kind")
    tab.click("Edit Calves")
    tab.type("Close means within (%)", "8")
    tab.click("Save")
    tab.click("Remove Steers")
    tab.click("Remove")

    expect tab.texts(css("li strong")) == ["Calves", "Heifers", "Cows", "Lambs", "Ewes", "Bulls"]
    expect tab.texts(css("li small")).map(text => text.replace("Close means within ", ""))
      == ["8%", "5%", "5%", "5%", "5%", "7.5%"]
  })
}

test "a kind needs a name of its own and a sensible percentage" with test_tabs {
  play(() => {
    ruth = signed_in("admin")
    ruth.send(Server.kinds.add("Ewes", 3))
    tab = ruth.open_tab("/kinds")
    tab.type("New kind", " EWES ")
    tab.click("Add kind")
    expect tab.is_visible("There's already a kind with that name.")
    tab.type("Within (%)", "50")
    tab.click("Add kind")
    expect tab.is_visible("Enter a percentage from 0.5 to 25.")
  })
}

test "the usual kinds don't repeat or replace one that the yard has" {
  play(() => {
    ruth = signed_in("admin")
    ruth.send(Server.kinds.add("ewes", 3))
    for _ in 0..2 { ruth.send(Server.kinds.add_usual()) }
    all = ruth.send(Server.kinds.list())
    expect all.size == 6 and all[0].details == Details { name: "ewes", margin: 3 }
  })
}

test "a trainee can't loosen a percentage, and is told why" {
  play(() => {
    ruth = signed_in("admin")
    ruth.send(Server.kinds.add("Ewes", 3))
    ewes = copy ruth.send(Server.kinds.list())[0]
    change = Edit.of(ewes.details, Details { name: "Ewes", margin: 25 })
    expect joined("ann").send(Server.kinds.update(ewes.id, change)) fails e and e.kind is :forbidden
  })
}

test "a kind can't be renamed to another's name, but can respell its own" {
  play(() => {
    ruth = signed_in("admin")
    for name in ["Ewes", "Rams"] { ruth.send(Server.kinds.add(name, 5)) }
    rams = copy ruth.send(Server.kinds.list())[1]
    taken = Edit.of(rams.details, Details { name: "ewes", margin: 5 })
    expect ruth.send(Server.kinds.update(rams.id, taken)) fails e
      and e.message == "There's already a kind with that name."

    _ = ruth.send(Server.kinds.update(rams.id, Edit.of(rams.details, Details {
      name: "RAMS",
      margin: 5,
    })))

    expect ruth.send(Server.kinds.list()).map(kind => kind.details.name) == ["Ewes", "RAMS"]
  })
}

test "a doubled space doesn't make a second kind with the same name" {
  play(() => {
    ruth = signed_in("admin")
    ruth.send(Server.kinds.add("Store cattle", 5))
    expect ruth.send(Server.kinds.add("Store  cattle", 25)) fails e
      and e.message == "There's already a kind with that name."
  })
}

fn spelled(spelling: Spelling, first: Str, second: Str) -> Details {
  Details { name: spelling.name(first, second), margin: 5 }
}

test "two kinds clash exactly when their names read the same" (one: Spelling, other: Spelling) {
  var db = State {}
  save(edit db, "first", spelled(one, "Store", "cattle"))
  expect save(edit db, "second", spelled(other, "Store", "cattle")) fails _
  save(edit db, "second", spelled(other, "Store", "lambs"))
  expect db.kinds.size() == 2
}
