// The example in README.md, step by step.
import test_tabs { css, open_tab }
import server/scenarios { becomes_true }
import ./account { join_by_form, sign_in_by_form }
import ./main { play }

test "a new yard gets from no data to a trainee's first marked estimate" with scenarios, test_tabs {
  play(() => {
    ruths = open_tab("/")
    sign_in_by_form(ruths, "admin", "a-password")
    ruths.click("New sale")
    ruths.type("Name", "Store sale")
    ruths.click("Start the sale")
    ruths.click("Add lots")
    ruths.click("Start with cattle and sheep")
    ruths.type("Kind", "Ewes")
    ruths.click("Add to the sale")
    ruths.click("Done")

    anns = open_tab("/", browser: "private window")
    join_by_form(anns, "ann")
    anns.click("Store sale")
    anns.type("Estimate for lot 1", "72")
    anns.click("Save lot 1")

    ruths.click("Close lot 1")
    ruths.click("Close the lot")
    ruths.type("Reading for lot 1", "70")
    ruths.click("Record lot 1")

    marked: List<Text> = ["You said 72 kg", "Scale 70 kg", "Close: 2.9% heavy"]
    expect becomes_true(5s, () => anns.texts(css(".figure, .mark")) == marked)
    anns.click("Your progress")
    expect anns.texts(css(".score strong")) == ["1 of 1 close."]
  })
}
