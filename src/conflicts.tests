// What a form for a weight or a percentage does when someone else changes what it's editing.
import test_tabs { BrowserTab, css, open_blank_tab }
import server/scenarios { TestClient, wait }
import ../share/measures { Margin, Weight }
import ./account { joined, sign_in_by_form }
import ./kinds
import ./lots { Listing }
import ./main { play }
import ./yard { Yard, guess, open_yard, tab_abroad }

with scenarios, test_tabs

const margin_field = "Close means within (%)"
const reading_field = "True weight (kg)"

fn must_choose(tab: BrowserTab, quoted: Str) -> Bool {
  tab.is_visible("Keep mine") and tab.has_text(css("main"), "This changed to “{quoted}” while")
}

test "renaming a kind while another auctioneer sets it to 3% needs no choice" {
  play(() => {
    yard = open_yard()
    tab = yard.auctioneer.open_tab("/kinds")
    tab.click("Edit Ewes")
    tab.type("Name", "Old ewes")
    yard.set_margin("Ewes", 3)
    wait(each(0s, 5s))  // Her screen may or may not have heard of it.
    tab.click("Save")
    expect tab.value(margin_field) == "3" and not tab.is_visible("Keep mine")
    expect tab.has_text(css("dialog"), "changed") and yard.kind("Ewes").details.margin == 3

    wait(1s)
    tab.click("Save")
    expect yard.kind("Old ewes").details.margin == 3
  })
}

test "if both change a percentage, the other's is quoted and put in the field as 3" {
  play(() => {
    yard = open_yard()
    tab = yard.auctioneer.open_tab("/kinds")
    tab.click("Edit Ewes")
    tab.type("Name", "Old ewes")
    tab.type(margin_field, "4")
    yard.set_margin("Ewes", 3)
    wait(each(0s, 5s))
    tab.click("Save")
    expect must_choose(tab, "3")
    tab.click("Use theirs")
    expect tab.value(margin_field) == "3"
    tab.click("Save")
    expect yard.kind("Old ewes").details.margin == 3
  })
}

test "if both correct a reading, the other's is quoted and put in the field as 621" {
  choice = each("Use theirs", "Keep mine")
  play(() => {
    yard = open_yard()
    lot = copy yard.list("Cows")[0]
    yard.close(lot)
    yard.weigh(lot, 100)
    tab = yard.auctioneer.open_tab("/lots/{lot.id}")
    tab.click("Correct the reading")
    tab.type(reading_field, "620")
    yard.correct(lot, 100, 621)
    wait(each(0s, 5s))
    tab.click("Save")
    expect must_choose(tab, "621")

    kept = if choice == "Use theirs" { "621" } else { "620" }
    tab.click(choice)
    expect tab.value(reading_field) == kept
    tab.click("Save")
    expect tab.texts(css(".reading strong")) == ["{kept} kg"]
  })
}

type Editor = percentage | reading | estimate

// An editor that's open on `first`, and the ways to change and read what it edits from elsewhere.
data Scene { editor: Editor, yard: Yard, lot: Listing, ann: TestClient, tab: BrowserTab }

fn Scene.new(editor: Editor, first: Tenths) -> Scene {
  (yard, ann) = (open_yard(), joined("ann"))
  lot = copy yard.list("Cows")[0]
  tab = match editor {
    :percentage => {
      yard.set_margin("Ewes", Margin.units(first))
      yard.auctioneer.open_tab("/kinds")
    }
    :reading => {
      yard.close(lot)
      yard.weigh(lot, Weight.units(first))
      yard.auctioneer.open_tab("/lots/{lot.id}")
    }
    :estimate => {
      _ = ann.send(guess(lot, Weight.units(first)))
      ann.open_tab(yard.sale_page())
    }
  }

  if editor is :percentage { tab.click("Edit Ewes") }
  if editor is :reading { tab.click("Correct the reading") }
  Scene { editor, yard, lot, ann, tab }
}

table Editor.field(self) -> Str {
  :percentage => margin_field
  :reading    => reading_field
  :estimate   => "Estimate for lot 1"
}

fn Scene.change_elsewhere(self, was: Tenths, now: Tenths) {
  match @editor {
    :percentage => @yard.set_margin("Ewes", Margin.units(now))
    :reading => @yard.correct(@lot, Weight.units(was), Weight.units(now))
    :estimate => _ = @ann.send(guess(@lot, Weight.units(now), was: Weight.units(was)))
  }
}

fn Scene.save(self) {
  wait(1s)
  @tab.click(if @editor is :estimate { "Save lot 1" } else { "Save" })
}

fn Scene.saved(self) -> Int? {
  match @editor {
    :percentage => @yard.auctioneer.send(Server.kinds.list()).last()?.details.margin.units
    :reading => if @yard.lines()[0].entry.stage is :weighed(it) { it.weight.units } else { none }
    :estimate => @yard.estimates_of(@ann)[0]?.units
  }
}

type Tenths = Int where 10 <= it <= 250
type Halves = Int where 2 <= it <= 15

fn written(tenths: Tenths) -> Text { "{tenths / 10}.{tenths % 10}".replace(".0", "") }

test "every editor asks only if both changed its figure, and never shows a .0" (
  drawn: [Halves; 3],
  is_touched: Bool,
  keeps_mine: Bool,
  has_heard: Bool,
) {
  set_time_limit(5m)
  editor = each(Editor.all)

  // No two are equal.
  (first, mine, theirs) = (drawn[0] * 5, 80 + drawn[1] * 5, 160 + drawn[2] * 5)
  play(() => {
    scene = Scene(editor, first)
    (tab, field) = (scene.tab, editor.field())
    expect tab.value(field) == written(first)
    if is_touched { tab.type(field, written(mine)) }
    if editor is :percentage { tab.type("Name", "Old ewes") }

    if has_heard {
      scene.change_elsewhere(first, theirs)
    } else {
      tab.set_network(:late_request(2s))
      scene.save()
      scene.change_elsewhere(first, theirs)
    }

    wait(5s)
    if has_heard and (is_touched or editor is :percentage) { scene.save() }
    expect scene.saved() == theirs
    expect if is_touched {
      must_choose(tab, written(theirs))
    } else {
      not tab.is_visible("Keep mine")
    }

    kept = if is_touched and keeps_mine { mine } else { theirs }
    if is_touched {
      tab.click(if keeps_mine { "Keep mine" } else { "Use theirs" })
    }

    expect tab.value(field) == written(kept) and not tab.screen().contains(".0")
    scene.save()
    expect scene.saved() == kept and tab.count(css("dialog, .field-error, .form-error")) == 0
  })
}

test "a figure that's typed again as it was, or just as the other person did, needs no choice" {
  (editor, typed) = (each(Editor.all), each("5", "3"))
  play(() => {
    scene = Scene(editor, 50)
    scene.tab.type(editor.field(), "4")
    scene.tab.type(editor.field(), typed)
    scene.change_elsewhere(50, 30)
    wait(5s)
    scene.save()
    expect not scene.tab.is_visible("Keep mine") and scene.saved() == 30
  })
}
