import calls { Edit, Seen }
import test_tabs { css }
import server/scenarios { becomes_true }
import ./account { joined }
import ./main { play }
import ./people { invited }
import ./yard { guess, open_yard }

with scenarios

test "an auctioneer closes a lot and types in its reading, which a trainee then sees"
    with test_tabs {
  play(() => {
    yard = open_yard()
    _ = yard.list("Ewes", 3)
    (tab, ann) =
      (yard.auctioneer.open_tab(yard.sale_page()), joined("ann").open_tab(yard.sale_page()))
    for number in [1, 2] {
      tab.click("Close lot {number}")
      tab.click("Close the lot")
    }

    expect tab.is_focused("Reading for lot 2")
    tab.type("Reading for lot 1", "0")
    tab.click("Record lot 1")
    expect tab.is_visible("Enter a weight from 1 to 99,999.")
    tab.type("Reading for lot 1", "71.5")
    tab.click("Record lot 1")

    stages: List<Text> = ["Weighed", "At the scale", "Open"]
    expect tab.texts(css(".stage")) == stages
    expect becomes_true(5s, () => ann.texts(css(".stage")) == stages)
    expect ann.texts(css(".reading")) == ["Scale 71.5 kg"] and not ann.is_visible("Close lot 3")

    ann.click("Hide finished lots")
    expect ann.texts(css(".ear-tag")) == ["Lot 2", "Lot 3"]
  })
}

test "a lot is closed once and then weighed once, and only by an auctioneer" {
  play(() => {
    (yard, ann, (sam, _)) = (open_yard(), joined("ann"), invited("sam", :auctioneer))
    lot = copy yard.list("Cows")[0]
    while_open = yard.seen(lot)
    expect ann.send(Server.scale.close(while_open)) fails e and e.kind is :forbidden
    expect sam.send(Server.scale.weigh(while_open, 600)) fails e
      and e.message == "Close lot 1 before you weigh it."

    yard.close(lot)
    while_closed = yard.seen(lot)
    expect sam.send(Server.scale.close(while_open)) fails e
      and e.message == "Lot 1 has already closed."
    expect ann.send(Server.scale.weigh(while_closed, 600)) fails e and e.kind is :forbidden

    yard.weigh(lot, 612)
    expect sam.send(Server.scale.weigh(while_closed, 621)) fails e
      and e.message == "Someone has just weighed lot 1."
    expect yard.lines()[0].entry.stage == :weighed(Reading { weight: 612 })
  })
}

test "a past sale stays at the top until its lots are finished" with test_tabs {
  play(() => {
    yard = open_yard()
    listed = yard.list("Ewes", 6)
    for lot in listed[..3] { yard.close(lot) }
    yard.weigh(listed[0], 70)
    yard.set_day("2027-02-22")

    tab = yard.auctioneer.open_tab("/")
    expect tab.texts(css(".sale-card .badge")) == ["3 open", "2 at the scale", "1 weighed"]
    expect tab.is_visible("The day has passed, but some lots aren't finished.")
    for lot in listed[3..] { yard.close(lot) }
    for lot in listed[1..] { yard.weigh(lot, 70) }
    tab.reload()
    expect tab.count(css(".sale-card")) == 0
    expect tab.texts(css("td")) == ["Store sale", "Feb 22, 2027", "6"]
  })
}

test "a corrected reading marks the estimates again, and says what was first typed" with test_tabs {
  play(() => {
    (yard, ann) = (open_yard(), joined("ann"))
    lot = copy yard.run(ann, "Cows", [612], reading: 60)[0]
    yard.correct(lot, 60, 6000)
    tab = yard.auctioneer.open_tab("/lots/{lot.id}")
    tab.click("Correct the reading")
    tab.type("True weight (kg)", "600")
    tab.click("Save")

    anns = ann.open_tab(yard.sale_page())
    expect anns.texts(css(".reading")) == ["Scale 600 kg was 60 kg"]
    expect anns.texts(css(".mark")) == ["Close: 2% heavy"]
    expect yard.correct(lot, 60, 66) fails e and e.code == "changed_elsewhere"
    expect ann.send(Server.scale.correct(lot.id, Seen.of(lot.head), Edit.of(600, 612))) fails e
      and e.kind is :forbidden
  })
}

test "a withdrawn lot takes no estimate or reading, and its estimates stay sealed" with test_tabs {
  play(() => {
    (yard, ann) = (open_yard(), joined("ann"))
    lot = copy yard.list("Cows")[0]
    _ = ann.send(guess(lot, 612))
    tab = yard.auctioneer.open_tab("/lots/{lot.id}")
    tab.click("Withdraw lot")
    tab.click("Withdraw")
    expect tab.is_visible("Withdrawn") and tab.is_visible("Sealed")

    withdrawn = "Lot 1 has been withdrawn."
    expect ann.send(guess(lot, 600, was: 612)) fails e and e.message == withdrawn
    expect yard.weigh(lot, 600) fails e and e.message == withdrawn
    expect yard.correct(lot, 600, 601) fails e and e.message == "Lot 1 has no reading to correct."
    expect yard.close(lot) fails e and e.message == "Lot 1 has already closed."
  })
}

test "a reading that's put back as it was first typed no longer shows as corrected" {
  play(() => {
    yard = open_yard()
    lot = copy yard.run(joined("ann"), "Cows", [100])[0]
    yard.correct(lot, 100, 110)
    yard.correct(lot, 110, 100)
    expect yard.lines()[0].entry.stage == :weighed(Reading { weight: 100 })
  })
}
