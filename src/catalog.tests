import calls { Edit, Seen }
import tasks
import test_tabs { BrowserTab, browser_only, css }
import server/scenarios { wait }
import ./account { joined }
import ./main { play }
import ./people { invited }
import ./samples { long_catalog }
import ./yard { Yard, guess, open_yard }

with scenarios

const office_copy = """
  Lot, Kind, Head, Description
  7, lambs, 12, Texel cross, off grass

  3, COWS
  9, Ewes, , "Broken" mouth
  """

const with_tabs = "Lot\tKind\tHead\tDescription\n7\tlambs\t12\tTexel cross, off grass\n\t\t\t\n"
  + "3\tCOWS\t\t\n9\tEwes\t\t\"Broken\" mouth"

fn listed(yard: Yard) -> List<Text> {
  yard.lines()
    .map(line => line.entry.listing)
    .map(it => "{it.number}|{it.kind}|{it.head}|{it.note}")
}

fn mistakes(yard: Yard, text: Str) -> List<Text> {
  :mistaken(all) = yard.auctioneer.send(Server.catalog.preview(yard.sale_id, text)) else return []
  all.map(it => "{it.line_number}: {it.reason}")
}

test "a catalog is pasted with commas or tabs, and then again with a late entry" {
  text = each(office_copy, with_tabs)
  play(() => {
    (yard, ann) = (open_yard(), joined("ann"))
    plan = yard.preview(text)
    expect listed(yard).is_empty()
    yard.confirm(text, plan)
    expect listed(yard)
      == ["3|Cows|1|", "7|Lambs|12|Texel cross, off grass", `9|Ewes|1|"Broken" mouth`]

    pen = copy yard.lines()[1].entry.listing
    yard.sell(pen, [(ann, 42)], 504)
    (before, longer) = (yard.lines(), "{text}\n10, Calves, 4")
    expect yard.preview(longer).skipped == 3
    yard.paste(longer)
    expect yard.lines()[..3] == before and listed(yard)[3..] == ["10|Calves|4|"]
  })
}

test "each field is held to its limits" {
  play(() => {
    yard = open_yard()
    expect mistakes(yard, "9999, Lambs, 500, {"é".repeat(120)}\n1, la\u{200b}MBS").is_empty()
    for number in ["0", "10000", "", "-1", "1.0", "99999999999999999999"] {
      expect mistakes(yard, "{number}, Lambs")
        == ["1: The lot number has to be a whole number from 1 to 9999."]
    }

    for head in ["0", "501", "2.5", "two"] {
      expect mistakes(yard, "1, Lambs, {head}")
        == ["1: The head count has to be a whole number from 1 to 500."]
    }

    expect mistakes(yard, "1\n2, Lambs, 1, {"x".repeat(121)}")
      == ["1: The kind is missing.", "2: Keep the description to 120 characters."]
  })
}

test "a number given twice is a mistake, even if its first line is bad or is skipped" {
  play(() => {
    yard = open_yard()
    _ = yard.list("Lambs")
    expect mistakes(yard, "1, Lambs\n01, Lambs\n2, Goats\n2, Ewes") == [
      "2: Lot 1 is already on line 1.",
      "3: There's no kind called “Goats”.",
      "4: Lot 2 is already on line 3.",
    ]
  })
}

test "a lot is skipped only if this sale has the same one, even if it was withdrawn" {
  play(() => {
    yard = open_yard()
    yard.withdraw(yard.list("Lambs", 3, note: "Texel ", head: 12)[0])
    expect yard.preview("1, Lambs, 12, Texel ") == Plan { skipped: 1 }
    expect yard.another_sale().preview("1, Lambs, 12, Texel").skipped == 0
    expect mistakes(yard, "1, Ewes, 12, Texel\n2, Lambs, , Texel\n3, Lambs, 12, texel") == [
      "1: This sale already has a lot 1, with a different kind.",
      "2: This sale already has a lot 2, with a different head count.",
      "3: This sale already has a lot 3, with a different description.",
    ]
  })
}

test "a paste has from 1 to 1,000 lots" {
  set_time_limit(2m)
  play(() => {
    yard = open_yard()
    expect yard.preview(long_catalog(0)) fails e and e.message == "There are no lots in that text."
    expect yard.preview(long_catalog(1_001)) fails e
      and e.message == "Paste up to 1,000 lots at a time."
    yard.paste(long_catalog(1_000))
    expect listed(yard) == List.filled_by(1_000, i => "{i + 1}|Lambs|500|{"🐑".repeat(120)}")
  })
}

const three_lambs = "1, Lambs\n2, Lambs\n3, Lambs"

test "a trainee can neither preview nor confirm" {
  play(() => {
    (yard, ann) = (open_yard(), joined("ann"))
    plan = Seen.of(yard.preview(three_lambs))
    expect ann.send(Server.catalog.preview(yard.sale_id, three_lambs)) fails e
      and e.kind is :forbidden
    expect ann.send(Server.catalog.confirm(yard.sale_id, three_lambs, plan)) fails e
      and e.kind is :forbidden
  })
}

type Upset =
  | other_lot_listed
  | same_lot_listed
  | skipped_lot_recounted
  | skipped_lot_removed
  | kind_renamed

test "a preview that has become untrue is refused whole" {
  play(() => {
    yard = open_yard()
    first = copy yard.list("Lambs")[0]
    plan = yard.preview(three_lambs)
    match each(Upset.all) {
      :other_lot_listed => _ = yard.list("Cows")
      :same_lot_listed => _ = yard.list("Lambs")
      :skipped_lot_recounted => _ = yard.recount(first, 2)
      :skipped_lot_removed => yard.remove(first)
      :kind_renamed => yard.rename("Lambs", "Hoggs")
    }

    before = yard.lines()
    expect yard.confirm(three_lambs, plan) fails e and e.message == out_of_date
    expect yard.lines() == before
  })
}

test "a preview that's still true is accepted, though the sale has moved on" {
  play(() => {
    yard = open_yard()
    first = copy yard.list("Lambs")[0]
    plan = yard.preview(three_lambs)
    yard.close(first)
    yard.set_margin("Lambs", 7)
    yard.paste("4, Cows")
    yard.confirm(three_lambs, plan)
    expect listed(yard) == ["1|Lambs|1|", "2|Lambs|1|", "3|Lambs|1|", "4|Cows|1|"]
  })
}

test "when two pastes that share a number race, one is added whole and the other not at all" {
  play(() => {
    (yard, (sam, _)) = (open_yard(), invited("sam", :auctioneer))
    texts: List<Text> = [three_lambs, "4, Cows\n2, Cows"]
    sent = texts.map(it => Server.catalog.confirm(yard.sale_id, it, Seen.of(yard.preview(it))))
    simulate(only: [], () => {
      replies = tasks.map_index(2, i => {
        if i == 0 { yard.auctioneer.post_call(sent[0]) } else { sam.post_call(sent[1]) }
      })

      expect replies.count(reply => reply.status() == 200) == 1
      if replies[0].status() == 200 {
        expect listed(yard) == ["1|Lambs|1|", "2|Lambs|1|", "3|Lambs|1|"]
      } else {
        expect listed(yard) == ["2|Cows|1|", "4|Cows|1|"]
      }
    })
  })
}

fn previewing(yard: Yard, text: Str) -> BrowserTab {
  tab = yard.auctioneer.open_tab(yard.sale_page())
  tab.click("Paste catalog")
  tab.type("Lots to add", text)
  tab.click("Preview")
  tab
}

test "the preview counts the lots and head, and they're added once whatever the network does"
    with test_tabs {
  play(() => {
    yard = open_yard()
    (tab, anns) = (previewing(yard, office_copy), joined("ann").open_tab(yard.sale_page()))
    expect tab.is_visible("3 lots and 14 head will be added")
    expect tab.texts(css("td")) == [
      "7", "Lambs", "12", "Texel cross, off grass",
      "3", "Cows", "1", "",
      "9", "Ewes", "1", `"Broken" mouth`,
    ]
    expect anns.is_visible("No lots have been listed yet.") and not anns.is_visible("Paste catalog")

    tab.set_network(each(:ok, :lost_request(1), :lost_reply(1), :repeat(5s)))
    tab.click("Add 3 lots")
    wait(45s)
    for either in [tab, anns] {
      expect either.texts(css(".lot-name"))
        == ["Cows", "Lambs, 12 head Texel cross, off grass", `Ewes "Broken" mouth`]
    }

    tab.set_network(:ok)
    tab.click("Paste catalog")
    tab.type("Lots to add", "{office_copy}\n10, Calves, 4")
    tab.click("Preview")
    expect tab.texts(css("#preview hgroup"))
      == ["1 lot and 4 head will be added 3 lots skipped as already in the sale"]

    tab.type("Lots to add", office_copy)
    expect not tab.is_visible("Add 1 lot")
    tab.click("Preview")
    expect tab.is_visible("There's nothing new to add.") and not tab.is_visible("Add 0 lots")
  })
}

test "a preview of 26 lots has two pages, and either adds them all" with test_tabs {
  play(() => {
    yard = open_yard()
    tab = previewing(yard, List.filled_by(26, i => "{101 + i}, Cows").join("\n"))
    expect tab.has_text(css("#preview"), "1–25 of 26")
    tab.click("Next page")
    expect tab.texts(css("td")) == ["126", "Cows", "1", ""]
    tab.click("Add 26 lots")
    expect listed(yard) == List.filled_by(26, i => "{101 + i}|Cows|1|")
  })
}

test "every bad line is listed with its reason, and the text is kept" with test_tabs {
  text = "1, Lambs, 10\n\n2, Goats, 3\n1, Ewes, 5\n12A, Lambs, 6\n4, Lambs, 0\n7, Lambs, 11"
  play(() => {
    yard = open_yard()
    yard.paste("7, Lambs, 12")
    tab = previewing(yard, text)
    expect tab.texts(css(".mistakes li")) == [
      "Line 3: There's no kind called “Goats”.",
      "Line 4: Lot 1 is already on line 1.",
      "Line 5: The lot number has to be a whole number from 1 to 9999.",
      "Line 6: The head count has to be a whole number from 1 to 500.",
      "Line 7: This sale already has a lot 7, with a different head count.",
    ]
    expect tab.value("Lots to add") == text and tab.count(css("#preview button")) == 0
    expect yard.confirm(text, yard.preview("1, Lambs, 10")) fails _
    expect listed(yard) == ["7|Lambs|12|"]
  })
}

test "a confirmation that comes too late says so, and the text is kept" with test_tabs {
  play(() => {
    (yard, (sam, _)) = (open_yard(), invited("sam", :auctioneer))
    tab = previewing(yard, three_lambs)
    yard.worked_by(sam).paste("2, Cows")
    wait(5s)
    tab.click("Add 3 lots")
    expect tab.has_text(css("body"), out_of_date) and listed(yard) == ["2|Cows|1|"]
    expect tab.value("Lots to add") == three_lambs
  })
}
