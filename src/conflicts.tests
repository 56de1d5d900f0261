// What a form for a weight or a percentage does when someone else changes what it's editing.
import test_tabs { BrowserTab, css }
import server/scenarios { wait }
import ./kinds
import ./main { play }
import ./yard { open_yard }

with scenarios, test_tabs

const margin_field = "Close means within (%)"
const reading_field = "True weight (kg)"

fn must_choose(tab: BrowserTab, quoted: Str) -> Bool {
  tab.is_visible("Keep mine") and tab.has_text(css("main"), "This changed to “{quoted}” while")
}

test "renaming a kind while another auctioneer sets it to 3% needs no choice" {
  play(() => {
    yard = open_yard()
    tab = yard.ruth.open_tab("/kinds")
    tab.click("Edit Ewes")
    tab.type("Name", "Old ewes")
    yard.set_margin("Ewes", 3)
    wait(each(0s, 5s))  // Her screen may or may not have heard of it.
    tab.click("Save")
    expect tab.value(margin_field) == "3" and not tab.is_visible("Keep mine")
    expect tab.has_text(css("dialog"), "changed") and yard.kind("Ewes").details.margin == 3

    wait(1s)
    tab.click("Save")
    expect yard.kind("Old ewes").details.margin == 3
  })
}

test "if both change a percentage, the other's is quoted and put in the field as 3" {
  play(() => {
    yard = open_yard()
    tab = yard.ruth.open_tab("/kinds")
    tab.click("Edit Ewes")
    tab.type("Name", "Old ewes")
    tab.type(margin_field, "4")
    yard.set_margin("Ewes", 3)
    wait(each(0s, 5s))
    tab.click("Save")
    expect must_choose(tab, "3")
    tab.click("Use theirs")
    expect tab.value(margin_field) == "3"
    tab.click("Save")
    expect yard.kind("Old ewes").details.margin == 3
  })
}

test "if both correct a reading, the other's is quoted and put in the field as 621" {
  choice = each("Use theirs", "Keep mine")
  play(() => {
    yard = open_yard()
    lot = copy yard.list("Cows")[0]
    yard.close(lot)
    yard.weigh(lot, 100)
    tab = yard.ruth.open_tab("/lots/{lot.id}")
    tab.click("Correct the reading")
    tab.type(reading_field, "620")
    yard.correct(lot, 100, 621)
    wait(each(0s, 5s))
    tab.click("Save")
    expect must_choose(tab, "621")

    kept = if choice == "Use theirs" { "621" } else { "620" }
    tab.click(choice)
    expect tab.value(reading_field) == kept
    tab.click("Save")
    expect tab.texts(css(".reading strong")) == ["{kept} kg"]
  })
}
