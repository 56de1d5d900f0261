// A sale's screen when it has more lots than it can draw at once. test/largest_screen.py times it.
import test_tabs { BrowserTab, css }
import server/scenarios { TestClient }
import ../share/measures { Weight }
import ./account { joined }
import ./lots { Listing }
import ./main { play }
import ./yard { Yard, open_yard }
import ./board

with scenarios, test_tabs

// Every third is cows, and the rest are ewes.
fn list_numbers(yard: Yard, numbers: [Int]) -> List<Listing> {
  yard.paste(numbers.map(it => "{it}, {if it % 3 == 0 { "Cows" } else { "Ewes" }}").join("\n"))
  yard.lines().map(line => line.entry.listing)
}

fn estimated(yard: Yard, trainee: TestClient) -> List<(Int, Weight)> {
  lines = trainee.send(Server.board.lines(yard.sale_id))
  lines.filter_map(line => (Int(line.entry.listing.number), try line.my_estimate))
}

fn row_count(tab: BrowserTab) -> Int { tab.count(css(".lots > li")) }

// A person's way to a lot that may not be on the screen.
fn reach(tab: BrowserTab, number: Int) {
  if tab.count(css(".ear-tag", text: "Lot {number}")) == 0 {
    tab.type("Go to lot", "{number}")
    tab.click("Go")
  }
}

type SaleSize = Int where 1 <= it <= 450
type Spacing = Int where 1 <= it <= 22

test "however a sale is numbered, its screen stays small, and any lot can be estimated and closed" (
  size: SaleSize,
  spacing: Spacing,
  pick: u16,
) {
  set_time_limit(5m)
  extra = each(0, 200)
  play(() => {
    (yard, ann) = (open_yard(), joined("ann"))
    gap = min(spacing, 9_998 / (size + extra))
    listed = list_numbers(yard, List.filled_by(size + extra, i => 9_999 - i * gap))
    wanted = copy listed[Int(pick) % listed.size]

    anns = ann.open_tab(yard.sale_page())
    expect row_count(anns) == min(listed.size, 200)
    reach(anns, wanted.number)
    anns.type("Estimate for lot {wanted.number}", "72")
    anns.click("Save lot {wanted.number}")
    expect estimated(yard, ann) == [(wanted.number, 72)]
    expect anns.texts(css(".tally dd")) == ["{listed.size - 1}", "0 of 0"]

    ruths = yard.ruth.open_tab(yard.sale_page())
    reach(ruths, wanted.number)
    ruths.click("Close lot {wanted.number}")
    ruths.click("Close the lot")
    expect ruths.is_focused("Reading for lot {wanted.number}")
    expect row_count(anns) <= 200 and row_count(ruths) <= 200
  })
}
