// A sale's screen when it has more lots than it can draw at once. test/largest_screen.py times it.
import calls { Edit }
import test_tabs { BrowserTab, css }
import server/scenarios { TestClient, becomes_true, wait }
import ../share/measures { Weight }
import ./account { joined }
import ./board
import ./lots { Listing }
import ./main { play }
import ./yard { Yard, guess, open_yard }

with scenarios, test_tabs

// Every third is cows, and the rest are ewes.
fn list_numbers(yard: Yard, numbers: [Int]) -> List<Listing> {
  yard.paste(numbers.map(it => "{it}, {if it % 3 == 0 { "Cows" } else { "Ewes" }}").join("\n"))
  yard.lines().map(line => line.entry.listing)
}

fn estimated(yard: Yard, trainee: TestClient) -> List<(Int, Weight)> {
  lines = trainee.send(Server.board.lines(yard.sale_id))
  lines.filter_map(line => (Int(line.entry.listing.number), try line.my_estimate))
}

fn row_count(tab: BrowserTab) -> Int { tab.count(css(".lots > li")) }

// A person's way to a lot that may not be on the screen.
fn reach(tab: BrowserTab, number: Int) {
  if tab.count(css(".ear-tag", text: "Lot {number}")) == 0 {
    tab.type("Go to lot", "{number}")
    tab.click("Go")
  }
}

// Larger ones are slow to draw, and the tests below have those.
type SaleSize = Int where 190 <= it <= 260
type Spacing = Int where 1 <= it <= 38

test "however a sale is numbered, its screen stays small, and any lot can be estimated and closed" (
  size: SaleSize,
  spacing: Spacing,
  pick: u16,
) {
  set_time_limit(5m)
  play(() => {
    (yard, ann) = (open_yard(), joined("ann"))
    listed = list_numbers(yard, List.filled_by(size, i => 9_999 - i * spacing))
    wanted = copy listed[Int(pick) % listed.size]

    anns = ann.open_tab(yard.sale_page())
    expect row_count(anns) == min(listed.size, 200)
    reach(anns, wanted.number)
    anns.type("Estimate for lot {wanted.number}", "72")
    anns.click("Save lot {wanted.number}")
    expect estimated(yard, ann) == [(wanted.number, 72)]
    expect anns.texts(css(".tally dd")) == ["{listed.size - 1}", "0 of 0"]

    ruths = yard.auctioneer.open_tab(yard.sale_page())
    reach(ruths, wanted.number)
    ruths.click("Close lot {wanted.number}")
    ruths.click("Close the lot")
    expect ruths.is_focused("Reading for lot {wanted.number}")
    expect row_count(anns) <= 200 and row_count(ruths) <= 200
  })
}

fn tags(numbers: [Int]) -> List<Text> { numbers.map(it => "Lot {it}") }

fn one_to(last: Int) -> List<Int> { List.filled_by(last, i => i + 1) }

test "stepping through a large sale shows each lot once, in either direction" {
  play(() => {
    (yard, all) = (open_yard(), one_to(450))
    _ = list_numbers(yard, all)
    tab = joined("ann").open_tab(yard.sale_page())
    expect tab.texts(css(".ear-tag")) == tags(all[..200]) and tab.is_disabled("Earlier lots")
    tab.click("Go on to lot 201")
    expect tab.texts(css(".ear-tag")) == tags(all[200..400]) and tab.is_visible("Lots 201 to 400")
    tab.click("Later lots")
    tab.reload()
    expect tab.texts(css(".ear-tag")) == tags(all[400..]) and tab.is_disabled("Later lots")
    tab.click("Earlier lots")
    expect tab.texts(css(".ear-tag")) == tags(all[200..400])
  })
}

test "an open screen gains Go to lot with the 201st lot" {
  play(() => {
    yard = open_yard()
    _ = list_numbers(yard, one_to(200))
    tab = joined("ann").open_tab(yard.sale_page())
    expect row_count(tab) == 200 and not tab.is_visible("Go to lot")

    _ = yard.list("Ewes")
    expect becomes_true(5s, () => tab.is_visible("Lots 1 to 200"))
    expect tab.is_visible("Go on to lot 201")
    reach(tab, 202)
    expect tab.is_visible("There's no lot 202 in this list.")
    expect tab.texts(css(".ear-tag")) == tags(one_to(200))
    reach(tab, 201)
    expect tab.texts(css(".ear-tag")) == tags([201])
    tab.click("Earlier lots")
    expect tab.is_visible("Lots 1 to 200")
  })
}

test "the filter and the tally cover the lots that aren't on the screen" {
  play(() => {
    (yard, ann) = (open_yard(), joined("ann"))
    listed = list_numbers(yard, one_to(450))
    yard.sell(listed[299], [(ann, 104)], 100)
    tab = ann.open_tab("{yard.sale_page()}?from_lot=401")
    expect tab.texts(css(".tally dd")) == ["449", "1 of 1", "4% heavy"]

    tab.click("Cows")
    expect tab.texts(css(".ear-tag")) == tags(one_to(150).map(it => it * 3))
    expect not tab.is_visible("Go to lot")

    // She isn't taken to a lot near the one that she asked for, which she might estimate instead.
    tab.click("Ewes")
    reach(tab, 420)
    expect tab.is_visible("There's no lot 420 in this list.") and tab.is_visible("Lots 1 to 299")
  })
}

test "what's being typed for lot 600 survives lot 599 closing, wherever the screen begins" {
  set_time_limit(5m)
  (from_lot, hides_finished) = (each(401, 599), each(false, true))
  play(() => {
    (yard, ann) = (open_yard(), joined("ann"))
    listed = list_numbers(yard, one_to(1_000))
    tab = ann.open_tab("{yard.sale_page()}?hide_finished={hides_finished}")
    reach(tab, from_lot)
    tab.type("Estimate for lot 600", "72")
    yard.close(listed[598])
    yard.weigh(listed[598], 70)
    wait(5s)
    expect tab.texts(css(".stage")).count(it => it != "Open") == if hides_finished { 0 } else { 1 }
    expect tab.value("Estimate for lot 600") == "72" and tab.is_focused("Estimate for lot 600")
    tab.click("Save lot 600")
    expect estimated(yard, ann) == [(600, 72)]
  })
}

test "what's typed far down a large sale comes back after a reload" {
  play(() => {
    yard = open_yard()
    _ = list_numbers(yard, one_to(250))
    tab = joined("ann").open_tab(yard.sale_page())
    reach(tab, 240)
    tab.type("Estimate for lot 241", "72")
    tab.reload()
    expect tab.value("Estimate for lot 241") == "72"
  })
}

type Upheaval = lot_listed | kind_renamed | finished_shown

test "the lot that's being typed for stays, even if others crowd it off the screen" {
  (upheaval, is_trainee) = (each(Upheaval.all), each(true, false))
  play(() => {
    (yard, ann) = (open_yard(), joined("ann"))
    listed = list_numbers(yard, one_to(303)[1..])
    yard.withdraw(listed[0])
    if not is_trainee { yard.close(listed[300]) }
    person = if is_trainee { ann } else { yard.auctioneer }
    tab = person.open_tab("{yard.sale_page()}?kind=Ewes&hide_finished=true")
    field = "{if is_trainee { "Estimate" } else { "Reading" }} for lot 302"
    expect tab.texts(css(".ear-tag")).find("Lot 302") == 199
    tab.type(field, "72")

    match upheaval {
      :lot_listed => yard.paste("1, Ewes")
      :kind_renamed => yard.rename("Ewes", "Gimmers")
      :finished_shown => tab.click("Hide finished lots")
    }

    wait(5s)
    expect tab.value(field) == "72" and row_count(tab) == 201
  })
}

test "an estimate that isn't saved goes along to other lots, until it's saved" {
  play(() => {
    (yard, ann) = (open_yard(), joined("ann"))
    listed = list_numbers(yard, one_to(250))
    _ = ann.send(guess(listed[4], 70))
    tab = ann.open_tab(yard.sale_page())
    tab.type("Estimate for lot 6", "71")
    tab.click("Save lot 6")
    tab.type("Estimate for lot 7", "72.5")
    tab.click("Later lots")
    expect tab.texts(css(".ear-tag")) == tags([7] + one_to(250)[200..])
    tab.click("Save lot 7")
    expect row_count(tab) == 50 and estimated(yard, ann) == [(5, 70), (6, 71), (7, 72.5)]
  })
}
