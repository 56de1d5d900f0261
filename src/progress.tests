import test_tabs { BrowserTab, css, role }
import server/scenarios { TestClient, becomes_true }
import ../share/measures { Margin, Unit, Weight }
import ./account { joined }
import ./main { play }
import ./people { invited }
import ./yard { Yard, column_of, guess, open_yard, standing_of, times }

with scenarios

test "a trainee is signed off on a kind as its tenth lot is weighed, and on no other"
    with test_tabs {
  play(() => {
    (yard, ann, bo) = (open_yard(), joined("ann"), joined("bo"))
    _ = yard.run(ann, "Ewes", [100, 105, 95, 106, 102, 94, 99, 101, 103])
    _ = yard.run(ann, "Calves", [100, 120])
    tab = ann.open_tab("/")
    tab.click("Your progress")
    expect tab.is_visible("Signed off on 0 of 6 kinds")
    expect tab.texts(css(".score")).filter(it => it != "No estimates yet.") == [
      "1 of 2 close. 8 more close in a row will do it.",
      "7 of 9 close. One more close estimate will do it.",
    ]
    expect tab.texts(css(".pips .sr-only")).join(" ")
      == "Close Missed Close Close Close Missed Close Missed Close Close Close"
    expect tab.count(css(".pips .close")) == 8 and tab.count(css(".pips .missed")) == 3

    last = copy yard.queue(ann, "Ewes", [98])[0]
    expect becomes_true(5s, () => tab.count(css(".pips .waiting")) == 1)
    expect tab.has_text(css("main"), "7 of 9 close, 1 waiting.")
      and tab.count(css(".sign-off")) == 0

    yard.weigh(last, 100)
    expect becomes_true(5s, () => tab.is_visible("Signed off on 1 of 6 kinds"))
    expect tab.texts(css(".is-signed-off h3")) == ["Ewes"]
    expect tab.texts(css(".sign-off")) == ["Signed off Mar 1, 2027 at 5%"]
    expect tab.is_visible("8 of 10 close. Still up to the standard.")
    expect standing_of(bo, "Ewes").latest.is_empty()
  })
}

test "a sign-off stays through later misses, and the page says that form has slipped"
    with test_tabs {
  play(() => {
    (yard, (ann, ann_id)) = (open_yard(), invited("ann"))
    _ = yard.run(ann, "Ewes", times(10, 100) + [120, 120])
    tab = yard.auctioneer.open_tab("/trainees/{ann_id}")
    expect tab.is_visible("8 of 10 close. Still up to the standard.")
    _ = yard.run(ann, "Ewes", [120])
    tab.reload()
    expect tab.is_visible("7 of 10 close. Form has slipped since the sign-off.")
    expect tab.texts(css("h1")) == ["ann"] and tab.count(css(".sign-off")) == 1
  })
}

test "lots that are waiting for the scale don't keep a trainee up to the standard" with test_tabs {
  play(() => {
    (yard, (ann, ann_id)) = (open_yard(), invited("ann"))
    _ = yard.run(ann, "Ewes", times(10, 100) + [120, 120])
    _ = yard.queue(ann, "Ewes", times(8, 200))
    expect yard.auctioneer.open_tab("/trainees/{ann_id}").texts(css(".is-signed-off .score"))
      == ["0 of 2 close, 8 waiting. It's too soon to say whether form has held."]
  })
}

test "estimates count in the order that their lots closed, however they were listed or weighed" {
  play(() => {
    (yard, ann) = (open_yard(), joined("ann"))
    listed = yard.list("Ewes", 11)

    // Lots 1 to 3 are misses. Lot 1 closes in the middle, so every ten in a row has all three.
    for lot in listed {
      _ = ann.send(guess(lot, if lot.number <= 3 { 120 } else { 100 }))
    }

    for number in [4, 2, 3, 5, 6, 1, 7, 8, 9, 10, 11] { yard.close(listed[number - 1]) }
    for lot in listed.reversed() {
      yard.weigh(lot, 100)
      expect standing_of(ann, "Ewes").sign_off is none
    }

    expect standing_of(ann, "Ewes").latest.map(it => it.number) == [2, 3, 5, 6, 1, 7, 8, 9, 10, 11]
  })
}

test "a lot that's open, withdrawn or wasn't estimated isn't one of the ten" {
  play(() => {
    (yard, ann, bo) = (open_yard(), joined("ann"), joined("bo"))
    listed = yard.run(ann, "Ewes", [120, 120, 100, 100, 120, 100, 100, 100, 100, 100])
    _ = yard.run(bo, "Ewes", [100])
    _ = ann.send(guess(yard.list("Ewes")[0], 100))
    yard.withdraw(listed[4])
    expect standing_of(ann, "Ewes").latest.map(it => it.number) == [1, 2, 3, 4, 6, 7, 8, 9, 10]
    expect standing_of(ann, "Ewes").sign_off is none
    _ = yard.run(ann, "Ewes", [100])
    earned_by = standing_of(ann, "Ewes").sign_off?.lot_ids
    expect earned_by == standing_of(ann, "Ewes").latest.map(it => it.lot_id)
  })
}

test "a sign-off follows a corrected reading in both directions, but not a percentage" {
  play(() => {
    (yard, ann) = (open_yard(), joined("ann"))
    listed = yard.run(ann, "Ewes", [120, 120, 104] + times(7, 100))
    expect standing_of(ann, "Ewes").sign_off is not none
    yard.correct(listed[2], 100, 90)
    expect standing_of(ann, "Ewes").sign_off is none
    yard.correct(listed[2], 90, 100)
    yard.set_margin("Cows", 3)
    expect standing_of(ann, "Ewes").sign_off is not none
    yard.set_margin("Ewes", 3)
    expect standing_of(ann, "Ewes").sign_off?.margin == 5
    yard.set_margin("Ewes", 4)
    expect standing_of(ann, "Ewes").sign_off?.margin == 5
  })
}

test "a trainee can't see another's progress" {
  play(() => {
    ((_, ann_id), bo) = (invited("ann"), joined("bo"))
    expect bo.send(Server.progress.report(each(ann_id, "nobody"))) fails e
      and e.message == "You can only see your own progress."
    expect bo.send(Server.progress.record(ann_id, open_yard().kind("Ewes").id)) fails e
      and e.kind is :forbidden
  })
}

// Where an element is drawn, as in "left: 75%; top: 16%".
fn place_of(tab: BrowserTab, target: Str) -> Text { tab.attribute(target, "style") else "" }

test "the chart puts heavy guesses to the right and light ones to the left, kind by kind"
    with test_tabs {
  play(() => {
    (yard, (ann, ann_id)) = (open_yard(), invited("ann"))
    tab = ann.open_tab("/trainees/{ann_id}")
    expect tab.has_text(css("main"), "Errors will be charted here")

    // The first calf is too long ago to be charted, or to stretch the axis.
    yard.set_margin("Ewes", 8)
    _ = yard.run(ann, "Calves", [65, 110, 104, 108, 98, 106, 112, 107, 109, 103, 105])
    _ = yard.run(ann, "Ewes", [85, 93, 96, 101, 90])
    _ = yard.run(ann, "Cows", [100])
    tab.reload()
    expect tab.texts(css(".lean-kind")) == ["Calves", "Cows", "Ewes"]
    expect tab.texts(css(".lean-verdict")) == [
      "Guesses heavy Typically 6.5% heavy 9 heavy, 1 light",
      "Too soon to say Typically spot on 0 heavy, 0 light",
      "Guesses light Typically 7% light 1 heavy, 4 light",
    ]
    expect tab.texts(css(".leans")) == ["Steadily heavy on Calves", "Steadily light on Ewes"]

    expect tab.texts(css(".lean-ticks span")) == ["−20%", "−10%", "0", "+10%", "+20%"]
    expect tab.count(css(".dot")) == 16 and tab.count(css(".dot.close")) == 8
    expect place_of(tab, role(:img, "Lot 2, Mar 1: 10% heavy")).contains("left: 75%")
    expect place_of(tab, role(:img, "Lot 12, Mar 1: 15% light")).contains("left: 12.5%")
    expect tab.count(css(".dot.heavy:not(.close)")) == 6
    expect tab.texts(css(".standing hgroup"))[..4]
      == ["Calves Within 5%", "Cows Within 5%", "Ewes Within 8%", "Heifers Within 5%"]
    ewes = `[aria-label="Latest errors for Ewes"]`
    expect place_of(tab, css("{ewes} .band")) == "left: 30%; right: 30%;"
    expect place_of(tab, css("{ewes} .typical")) == "left: 32.5%;"
  })
}

test "a kind's record lists every estimate, and charts which ten earned the sign-off"
    with test_tabs {
  play(() => {
    (yard, (ann, ann_id)) = (open_yard(), invited("ann"))
    _ = yard.run(ann, "Ewes", [110, 91, 108] + times(15, 101) + [96])
    _ = yard.queue(ann, "Ewes", [77])

    tab = ann.open_tab("/trainees/{ann_id}")
    tab.click("Ewes")
    cells = tab.texts(css("td"))
    expect cells.size == 100
    expect cells[..5] == ["Mar 1, 2027", "Lot 20", "77 kg", "Waiting", ""]
    expect cells[5..10] == ["Mar 1, 2027", "Lot 19", "96 kg", "100 kg", "Close: 4% light"]
    expect place_of(tab, role(:img, "Lot 1, Mar 1: 10% heavy")) == "left: 2.5%; top: 0%;"
    expect place_of(tab, role(:img, "Lot 19, Mar 1: 4% light")) == "left: 92.5%; top: 70%;"
    expect place_of(tab, css(".band")) == "top: 25%; bottom: 25%;"
    expect place_of(tab, css(".earning-run")) == "left: 5%; width: 50%;"  // Lots 2 to 11.

    ruths = yard.auctioneer.open_tab(tab.address())
    expect ruths.texts(css("td"))[..4] == ["Mar 1, 2027", "Lot 20", "Sealed", "Waiting"]
  })
}

test "a long record charts only its latest forty" with test_tabs {
  play(() => {
    (yard, (ann, ann_id)) = (open_yard(), invited("ann"))
    _ = yard.run(ann, "Ewes", times(44, 101))
    tab = ann.open_tab("/trainees/{ann_id}/{yard.kind("Ewes").id}")
    expect tab.is_visible("The latest 40 errors") and tab.count(css(".dot")) == 40
    expect place_of(tab, role(:img, "Lot 5, Mar 1: 1% heavy")) == "left: 1.25%; top: 45%;"
    expect place_of(tab, css(".earning-run")) == "left: 0%; width: 15%;"  // Lots 5 to 10.
  })
}

test "a record has page buttons only once it has more than 25 rows" with test_tabs {
  play(() => {
    (yard, (ann, ann_id)) = (open_yard(), invited("ann"))
    _ = yard.run(ann, "Ewes", times(25, 101))
    tab = ann.open_tab("/trainees/{ann_id}/{yard.kind("Ewes").id}")
    expect column_of(tab, "Lot").size == 25 and not tab.is_visible("Next page")

    _ = yard.run(ann, "Ewes", [101])
    expect becomes_true(5s, () => tab.has_text(css("main"), "1–25 of 26"))
    tab.click("Next page")
    expect column_of(tab, "Lot") == ["Lot 1"]
  })
}

test "eight out of eight isn't a sign-off, and the page says what's missing" with test_tabs {
  play(() => {
    (yard, (ann, ann_id)) = (open_yard(), invited("ann"))
    _ = yard.run(ann, "Ewes", times(8, 100))
    tab = ann.open_tab("/trainees/{ann_id}")
    expect tab.is_visible("8 of 8 close. 2 more to make up the ten.")

    _ = yard.queue(ann, "Ewes", [100, 100])
    tab.reload()
    expect tab.is_visible("8 of 8 close, 2 waiting. The sign-off is only waiting for the scale.")
    expect tab.count(css(".sign-off")) == 0
  })
}

test "each weight is shown in its own sale's unit, and both count toward one record"
    with test_tabs {
  play(() => {
    (metric, (ann, ann_id)) = (open_yard(), invited("ann"))
    imperial = metric.another_sale(unit: :lb)
    _ = metric.run(ann, "Calves", [102])
    lot = copy imperial.run(ann, "Calves", [97])[0]

    tab = ann.open_tab(imperial.sale_page())
    expect tab.texts(css(".figure")) == ["You said 97 lb", "Scale 100 lb"]
    tab.visit("/trainees/{ann_id}/{metric.kind("Calves").id}")
    cells = tab.texts(css("td"))
    expect cells[2..4] == ["97 lb", "100 lb"] and cells[7..9] == ["102 kg", "100 kg"]

    ruths = metric.auctioneer.open_tab(imperial.sale_page())
    expect ruths.texts(css(".figure")) == ["Scale 100 lb"]
    ruths.visit("/lots/{lot.id}")
    expect ruths.is_visible("97 lb") and ruths.is_visible("100 lb")
  })
}

// Opens the record of a trainee who got each of these calves exactly right.
fn record_of(weights: [(Weight, Unit)]) -> BrowserTab {
  (first, (ann, ann_id)) = (open_yard(), invited("ann"))
  for (weight, unit) in weights {
    _ = first.another_sale(unit: unit).run(ann, "Calves", [weight], reading: weight)
  }

  ann.open_tab("/trainees/{ann_id}/{first.kind("Calves").id}")
}

test "a record sorts kilograms and pounds together, by real weight" with test_tabs {
  heading = each("Estimate", "Scale")
  play(() => {
    tab = record_of([(400, :kg), (600, :kg), (500, :lb), (1_100, :lb)])
    tab.click(heading)
    expect column_of(tab, heading) == ["500 lb", "400 kg", "1,100 lb", "600 kg"]
  })
}

// Reads a cell such as "1,100 lb".
fn kilograms(cell: Str) -> F64 {
  (number, unit) = cell.cut(' ')
  amount = number.replace(",", "").to_float() else panic("that isn't a weight")
  if unit == "lb" { amount * 0.45359237 } else { amount }
}

test "a column of weights sorts by real weight, up or down" (drawn: [(Weight, Unit); 3])
    with test_tabs {
  set_time_limit(5m)
  play(() => {
    // Each of these pairs is less than ten grams apart, and the pounds are heavier in just one.
    near_ties: List<(Weight, Unit)> = [(1_000, :lb), (453.6, :kg), (45_358.6, :kg), (99_998.6, :lb)]
    tab = record_of(near_ties + drawn)
    for heading in ["Estimate", "Scale"] {
      for direction in [1.0, -1.0] {
        tab.click(heading)
        shown = column_of(tab, heading).map(cell => direction * kilograms(cell))
        expect shown.size == 7 and every i in 1..7 { shown[i - 1] <= shown[i] }
      }
    }
  })
}

test "a score with nothing weighed only says what's waiting" with test_tabs {
  play(() => {
    (yard, (ann, ann_id)) = (open_yard(), invited("ann"))
    _ = yard.queue(ann, "Calves", [100])
    expect ann.open_tab("/trainees/{ann_id}").texts(css(".score strong"))
      == ["1 waiting for the scale."]
    expect yard.auctioneer.open_tab("/trainees").texts(css(".standing-cell"))
      == ["1 waiting for the scale"]
  })
}

test "a wild guess is drawn at the end of the chart, and said to be off it" with test_tabs {
  play(() => {
    (yard, (ann, ann_id)) = (open_yard(), invited("ann"))
    _ = yard.run(ann, "Ewes", [1_000, 110])
    tab = ann.open_tab("/trainees/{ann_id}")
    expect place_of(tab, css(".dot.past-end")).starts_with("left: 100%")
    expect place_of(tab, role(:img, "Lot 2, Mar 1: 10% heavy")).starts_with("left: 100%")
    expect tab.is_visible("Off the chart")
  })
}

test "a wild guess doesn't widen either chart" with test_tabs {
  play(() => {
    (yard, (ann, ann_id)) = (open_yard(), invited("ann"))
    _ = yard.run(ann, "Lambs", [93, 97, 1_000])
    for address in ["/trainees/{ann_id}", "/trainees/{ann_id}/{yard.kind("Lambs").id}"] {
      tab = ann.open_tab(address)
      expect tab.texts(css(".lean-ticks span, .trend-ticks span"))
        == ["−10%", "−5%", "0", "+5%", "+10%"]
      expect tab.attribute(css(".dot.past-end"), "aria-label") == "Lot 3, Mar 1: 900% heavy"
    }
  })
}

test "a record's chart gives its first and last days together" with test_tabs {
  play(() => {
    (yard, (ann, ann_id)) = (open_yard(), invited("ann"))
    for sale in [yard, yard.another_sale(day: "2027-03-08")] { _ = sale.run(ann, "Ewes", [104]) }
    tab = ann.open_tab("/trainees/{ann_id}/{yard.kind("Ewes").id}")
    expect tab.is_visible("From Mar 1, 2027 to Mar 8, 2027")
      and tab.count(css(".trend-days *")) == 0
  })
}

// Ann is signed off on ewes at 5%. The result is what her card and the table of trainees say once
// she has made these estimates, for lots that each read `reading`, and ewes are set to `margin`.
fn verdicts(estimates: [Weight], reading: Weight, margin: Margin) -> List<Text> {
  (yard, (ann, ann_id)) = (open_yard(), invited("ann"))
  _ = yard.run(ann, "Ewes", times(10, 100))
  _ = yard.run(ann, "Ewes", estimates, reading: reading)
  yard.set_margin("Ewes", margin)
  ann.open_tab("/trainees/{ann_id}").texts(css(".is-signed-off .score"))
    + yard.auctioneer.open_tab("/trainees").texts(css(".standing-cell .badge"))
}

test "a tighter percentage isn't blamed for ten misses of 50%" with test_tabs {
  play(() => {
    expect verdicts(times(10, 150), 100, 4.5)
      == ["0 of 10 close. Form has slipped since the sign-off.", "Signed off, slipping"]
  })
}

test "it's blamed if the third miss was exactly 5%, and not if that was 5.04%" with test_tabs {
  is_exact = each(true, false)
  play(() => {
    last_three: List<Weight> = [600, 600, if is_exact { 525 } else { 525.2 }]
    expected: List<Text> = if is_exact {
      [
        "7 of 10 close. That's below today's tighter standard.",
        "Signed off, below today's standard",
      ]
    } else {
      ["7 of 10 close. Form has slipped since the sign-off.", "Signed off, slipping"]
    }

    expect verdicts(times(7, 500) + last_three, 500, 4.5) == expected
  })
}

test "a correction to a pen moves the blame, on a card and a table that are open" with test_tabs {
  play(() => {
    (yard, (ann, ann_id)) = (open_yard(), invited("ann"))
    _ = yard.run(ann, "Lambs", times(10, 100))
    pens = [Weight(50), 50, 35].map(estimate => yard.sell_pen(3, 100, [(ann, estimate)]))
    yard.set_margin("Lambs", 4.5)
    (card, table) = (ann.open_tab("/trainees/{ann_id}"), yard.auctioneer.open_tab("/trainees"))
    expect card.is_visible("7 of 10 close. That's below today's tighter standard.")
    expect table.is_visible("Signed off, below today's standard")

    yard.correct(pens[2], 100, 99.9)
    expect becomes_true(
      5s,
      () => card.is_visible("7 of 10 close. Form has slipped since the sign-off."),
    )
    expect becomes_true(5s, () => table.is_visible("Signed off, slipping"))
  })
}

// How far off each is, for a lot that reads 1,000. Those near 5% all show as 5% or 5.1%.
table Guess  | tenths_off: Int {
  spot_on    | 0
  four_light | -400
  five_heavy | 500
  five_light | -500
  just_heavy | 504
  just_light | -501
  six_heavy  | 600
  wild       | 5_000
}

test "the card and the table blame a percentage only for misses that the old one would have let by" (
  drawn: [Guess; 5],
) with test_tabs {
  set_time_limit(5m)
  margin = each(Margin(3), 4.5, 5, 5.5)
  play(() => {
    estimates = drawn.map(it => Weight.units(10_000 + it.tenths_off))
    misses_today = drawn.count(it => it.tenths_off.abs() > margin.units * 10)
    misses_at_five = drawn.count(it => it.tenths_off.abs() > 500)
    (card, cell) = if misses_today < 3 {
      ("Still up to the standard.", "Signed off")
    } else if misses_at_five >= 3 {
      ("Form has slipped since the sign-off.", "Signed off, slipping")
    } else {
      ("That's below today's tighter standard.", "Signed off, below today's standard")
    }

    expect verdicts(estimates, 1_000, margin) == ["{10 - misses_today} of 10 close. {card}", cell]
  })
}
