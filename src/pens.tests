// Lots of several head, which are weighed together and judged by the head.
import test_tabs { css }
import server/scenarios
import ./account { joined }
import ./main { play }
import ./people { invited }
import ./yard { Yard, column_of, open_yard, standing_of }

with scenarios

test "a pen is judged by the head, and is one estimate among the ten" {
  play(() => {
    (yard, ann) = (open_yard(), joined("ann"))
    for sold in 1..=10 {
      _ = yard.sell_pen(12, 504, [(ann, 42)])
      lambs = standing_of(ann, "Lambs")
      expect lambs.close_count == sold and (lambs.sign_off is none) == (sold < 10)
    }
  })
}

test "a reading or a correction that would average less than 1 is refused" {
  play(() => {
    yard = open_yard()
    pen = copy yard.list("Lambs", head: 11)[0]
    yard.close(pen)
    too_light = "With 11 head, the average weight would be less than 1."
    expect yard.weigh(pen, 10.9) fails e and e.message == too_light
    yard.weigh(pen, 11)
    expect yard.correct(pen, 11, 10.9) fails e and e.message == too_light
  })
}

test "a pen goes from the list to the scale, and each field says which weight it wants"
    with test_tabs {
  play(() => {
    yard = open_yard()
    ruths = yard.auctioneer.open_tab(yard.sale_page())
    ruths.click("Add lots")
    for head in ["12", ""] {
      ruths.type("Kind", "Lambs")
      ruths.type("Head in each lot", head)
      ruths.click("Add to the sale")
    }

    ruths.click("Done")
    anns = joined("ann").open_tab(yard.sale_page())
    for tab in [ruths, anns] {
      expect tab.texts(css(".lot-name")) == ["Lambs, 12 head", "Lambs"]
    }

    expect anns.texts(css(".input span")) == ["kg a head", "kg"]
    anns.type("Average per head for lot 1", "42")
    anns.click("Save lot 1")

    ruths.click("Close lot 1")
    ruths.click("Close the lot")
    expect ruths.is_visible("kg in all") and ruths.is_visible("Type the total for all 12 head.")
    ruths.type("Total for lot 1", "5")
    expect ruths.is_visible("Average of 12: 0.4 kg a head")
    ruths.type("Total for lot 1", "540")
    expect ruths.is_visible("Average of 12: 45 kg a head")
    ruths.click("Record lot 1")

    ruths.click("Lot 1, 1 estimate")
    ruths.click("Correct the reading")
    ruths.type("Total for all 12 head (kg)", "504")
    expect ruths.is_visible("Average of 12: 42 kg a head")
    ruths.click("Save")
    anns.reload()
    expect anns.texts(css(".figure"))
      == ["You said 42 kg a head", "Scale 42 kg a head 504 kg in all was 540 kg"]
    expect anns.texts(css(".tally dd")) == ["1", "1 of 1", "Spot on"]
  })
}

test "a run's head count is a whole number from 1 to 500" with test_tabs {
  play(() => {
    yard = open_yard()
    tab = yard.auctioneer.open_tab(yard.sale_page())
    tab.click("Add lots")
    tab.type("Kind", "Lambs")
    for head in ["0", "501", "2.5", "500"] {
      tab.type("Head in each lot", head)
      tab.click("Add to the sale")
      expect tab.count(css(".field-error")) == if head == "500" { 0 } else { 1 }
    }

    expect yard.lines().map(it => it.entry.listing.head) == [500]
  })
}

test "a pen's sheet marks and ranks by the unrounded average" with test_tabs {
  play(() => {
    yard = open_yard()
    (ann, bo, cy, di) = (joined("ann"), joined("bo"), joined("cy"), joined("di"))
    twelve = yard.sell_pen(12, 504, [(ann, 42), (bo, 44.1), (cy, 39.8)])
    tab = yard.auctioneer.open_tab("/lots/{twelve.id}")
    expect tab.texts(css("h1, .reading")) == ["Lambs, 12 head", "Scale 42 kg a head 504 kg in all"]
    expect tab.texts(css("td")) == [
      "ann", "42 kg a head", "Close: Spot on",
      "bo", "44.1 kg a head", "Close: 5% heavy",
      "cy", "39.8 kg a head", "Missed: 5.2% light",
    ]

    three = yard.sell_pen(3, 100, [(ann, 35), (bo, 31.6), (cy, 33.2), (di, 33.4)])
    tab.visit("/lots/{three.id}")
    expect tab.texts(css(".reading")) == ["Scale 33.3 kg a head 100 kg in all"]
    expect tab.texts(css("td")) == [
      "di", "33.4 kg a head", "Close: 0.2% heavy",
      "cy", "33.2 kg a head", "Close: 0.4% light",
      "ann", "35 kg a head", "Close: 5% heavy",
      "bo", "31.6 kg a head", "Missed: 5.2% light",
    ]

    tab.visit("/lots/{yard.sell_pen(4, 169, []).id}")
    expect tab.texts(css(".reading")) == ["Scale 42.3 kg a head 169 kg in all"]
  })
}

test "a record shows each pen's count and total, and sorts by weight per head" with test_tabs {
  play(() => {
    (yard, (ann, ann_id)) = (open_yard(), invited("ann"))
    away = yard.another_sale(unit: :lb)
    _ = yard.sell_pen(12, 504, [(ann, 42)])
    _ = yard.sell_pen(1, 45, [(ann, 45)])
    _ = away.sell_pen(10, 950, [(ann, 95)])
    tab = ann.open_tab("/trainees/{ann_id}/{yard.kind("Lambs").id}")
    tab.click(each("Scale", "Estimate"))
    expect column_of(tab, "Scale")
      == ["42 kg a head 504 kg in all", "95 lb a head 950 lb in all", "45 kg"]
    expect column_of(tab, "Estimate") == ["42 kg a head", "95 lb a head", "45 kg"]
    expect column_of(tab, "Lot") == ["Lot 1, 12 head", "Lot 1, 10 head", "Lot 2"]
  })
}
