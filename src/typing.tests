// How a form that edits a weight or a percentage reads what's typed in it.
import test_tabs { css }
import server/scenarios
import ./account { joined }
import ./main { play }
import ./yard { open_yard, tab_abroad }

with scenarios, test_tabs

test "an estimate that's sent with Enter is shown as it was saved, unless it's refused" {
  play(() => {
    (yard, ann) = (open_yard(), joined("ann"))
    _ = yard.list("Ewes")
    (tab, field) = (ann.open_tab(yard.sale_page()), "Estimate for lot 1")
    for (typed, shown) in [("1,240", "1240"), ("70.0", "70")] {
      tab.type(field, typed)
      tab.press("enter")
      expect tab.value(field) == shown and tab.texts(css(".weight-form button")) == ["Saved"]
    }

    tab.type(field, "0.9")
    tab.press("enter")
    expect tab.texts(css(".field-error")) == ["Enter a weight from 1 to 99,999."]
    expect tab.value(field) == "0.9" and yard.estimates_of(ann) == [some(70)]
  })
}

test "in German, an estimate takes a decimal comma, and one that could be two numbers is refused" {
  play(() => {
    (yard, ann) = (open_yard(), joined("ann"))
    _ = yard.list("Ewes", 2)
    tab = tab_abroad("ann", yard.sale_page(), language: "de")
    tab.type("Estimate for lot 1", "42,5")
    tab.click("Save lot 1")
    tab.type("Estimate for lot 2", "1.240")
    tab.click("Save lot 2")
    expect tab.texts(css(".field-error")) == ["That could be two numbers. Write 1240 or 1.24."]
    expect yard.estimates_of(ann) == [some(42.5), none]
  })
}

test "in German, a percentage takes a decimal comma, and is held to its limits" {
  play(() => {
    (yard, tab) = (open_yard(), tab_abroad("admin", "/kinds", language: "de"))
    tab.click("Edit Ewes")
    tab.type("Close means within (%)", "25,1")
    tab.click("Save")
    expect tab.texts(css(".field-error")) == ["Enter a percentage from 0.5 to 25."]
    tab.type("Close means within (%)", "7,5")
    tab.press("enter")
    expect tab.count(css("dialog")) == 0 and yard.kind("Ewes").details.margin == 7.5
  })
}

// The field for a first reading is a plain Decimal's, which Stet reads in the person's language.
test "a corrected reading is read just as a first one is, in English and in German" {
  set_time_limit(5m)
  language = each("en-US", "de")
  entries: [Str] = ["42,5", "42.5", "1,240", "1.200", "1,240.5", " 70.0", "70.25", "٧١", "0.5", "x"]
  play(() => {
    (yard, tab) = (open_yard(), tab_abroad("admin", "/", language: language))
    for typed in entries {
      listed = yard.list("Cows", 2)
      for lot in listed { yard.close(lot) }
      yard.weigh(listed[1], 100)

      tab.visit(yard.sale_page())
      tab.type("Reading for lot {listed[0].number}", typed)
      tab.click("Record lot {listed[0].number}")
      first_errors = tab.texts(css(".field-error"))
      tab.visit("/lots/{listed[1].id}")
      tab.click("Correct the reading")
      tab.type("True weight (kg)", typed)
      tab.click("Save")

      // Stet words that one message differently for a type that reads its own text.
      errors = tab.texts(css(".field-error")).map(it => it.replace("This must be", "Enter"))
      expect errors == first_errors
      expect yard.seen(listed[1]).value.stage is :weighed(corrected)
        and match yard.seen(listed[0]).value.stage {
          :weighed(first) => corrected.weight == first.weight
          else => corrected.weight == 100 and errors.size == 1
        }
    }
  })
}
