// How the screens fit a phone and a wide window. Measuring takes a real browser, so the gate skips
// these. Run them with `stet test src/layout.tests --browser`.
import test_tabs { browser_only, css }
import server/scenarios { TestClient }
import ./account { joined }
import ./kinds
import ./main { play }
import ./people { invited }
import ./samples { long_catalog }
import ./yard { open_yard, times }

with scenarios, test_tabs

test "on a wide screen, a pen's weight a head takes one line in a sale's list" {
  browser_only()
  play(() => {
    (yard, ann) = (open_yard(), joined("ann"))
    _ = yard.sell_pen(12, 504, [(ann, 42)])
    _ = yard.sell_pen(2, 99_998.5, [(ann, 99_998.5)])
    for person in [ann, yard.auctioneer] {
      tab = person.open_tab(yard.sale_page())
      tab.resize(1024, 800)
      expect tab.texts(css(".reading strong")) == ["42 kg a head", "49,999.3 kg a head"]
      expect tab.bounding_boxes(css(".figure strong")).all(box => box.height < 30.0)
      expect not tab.overflows_horizontally(css(".figure strong"))
      tab.close()
    }
  })
}

test "on a phone, a trainee can read all of a lot's description" {
  browser_only()
  play(() => {
    yard = open_yard()
    _ = yard.list("Cows", note: "Hereford cross in pen 4, the taller one with horns")
    tab = joined("ann").open_tab(yard.sale_page())
    tab.resize(360, 800)
    expect not tab.overflows_horizontally(css(".lot-name small"))
  })
}

test "on a phone, the chart doesn't break a kind's name in the middle" {
  browser_only()
  play(() => {
    (yard, (ann, ann_id)) = (open_yard(), invited("ann"))
    _ = yard.run(ann, "Heifers", [113])
    tab = ann.open_tab("/trainees/{ann_id}")
    one_line = tab.bounding_box(css(".lean-kind")).height
    tab.resize(320, 800)
    expect tab.bounding_box(css(".lean-kind")).height == one_line
  })
}

test "on a phone, no screen cuts off the longest text that's allowed" {
  browser_only()
  play(() => {
    (yard, (ann, ann_id)) = (open_yard(), invited("ann"))
    (kind, note) = ("Suckler ".repeat(5), "Hereford ox ".repeat(10))
    yard.auctioneer.send(Server.kinds.add(kind, 5))
    _ = yard.run(ann, kind, times(10, 104))
    lot = copy yard.list(kind, note: note)[0]
    pen = yard.sell_pen(12, 99_998.5, [(ann, 8_333.5)])
    yard.correct(pen, 99_998.5, 99_997.5)
    _ = yard.recount(pen, 11)
    progress_page = "/trainees/{ann_id}"
    visits: List<(TestClient, Text)> = [
      (ann, yard.sale_page()),
      (ann, progress_page),
      (ann, "{progress_page}/{yard.kind(kind).id}"),
      (yard.auctioneer, yard.sale_page()),
      (yard.auctioneer, "/lots/{lot.id}"),
      (ann, "{progress_page}/{yard.kind("Lambs").id}"),
      (yard.auctioneer, "/lots/{pen.id}"),
      (yard.auctioneer, "{yard.sale_page()}/paste"),
      (yard.auctioneer, "/kinds"),
      (yard.auctioneer, "/trainees"),
    ]

    for (person, address) in visits {
      tab = person.open_tab(address)
      tab.resize(320, 800)
      expect not tab.overflows_horizontally(css("html, main :is(h1, h3, p, small, strong)"))
      tab.close()
    }
  })
}

test "on a phone, all of an invited person's buttons are in sight" {
  browser_only()
  play(() => {
    admin = open_yard().auctioneer
    admin.send(Server.people.invite("Ann", "ann@example.com", :trainee))
    admin.send(Server.people.invite("W".repeat(40), "{"w".repeat(60)}@example.com", :trainee))
    tab = admin.open_tab("/people")
    tab.resize(360, 800)
    buttons = tab.bounding_boxes(css("li button"))
    expect buttons.size == 8 and buttons.all(box => 0.0 <= box.x and box.x + box.width <= 360.0)
    expect not tab.overflows_horizontally(css("html, li, li > *"))

    tab.click("Make {"w".repeat(60)}@example.com admin")
    expect not tab.overflows_horizontally(css("dialog, dialog h2"))
  })
}

test "on a phone, a large sale's controls and the longest standing are all in sight" {
  browser_only()
  play(() => {
    (yard, ann) = (open_yard(), joined("ann"))
    _ = yard.run(ann, "Lambs", times(10, 104))
    yard.set_margin("Lambs", 3)
    yard.paste(List.filled_by(450, i => "{9_999 - i}, Ewes").join("\n"))
    for (address, target) in [
      ("{yard.sale_page()}?from_lot=9600", "#lot-finder :is(p, button, input), .more-lots"),
      ("/trainees", ".standing-cell .badge"),
    ] {
      tab = yard.auctioneer.open_tab(address)
      tab.resize(320, 800)
      expect tab.bounding_boxes(css(target)).all(box => box.x + box.width <= 320.0)
      expect not tab.overflows_horizontally(css("html"))
      tab.close()
    }
  })
}

test "on a phone, a long preview's totals aren't scrolled under the top bar" {
  browser_only()
  play(() => {
    yard = open_yard()
    tab = yard.auctioneer.open_tab("{yard.sale_page()}/paste")
    tab.resize(360, 800)
    tab.paste("Lots to add", long_catalog(30))
    tab.click("Preview")
    bar = tab.bounding_box(css(".shell > header"))
    expect bar.height <= tab.bounding_box(css("#preview h2")).y < 700.0
    expect not tab.overflows_horizontally(css("html"))
  })
}
