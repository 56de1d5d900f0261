#!/usr/bin/env python3
"""Types in each field for a figure and sends its form at once, before the page can draw again.

A scene can't, since its page settles after every step. site/src/figure_input.stet has to pass the
typing on in time.
"""
from chromium import new_tab
from harness import add_sale, invite, kind_ids, list_lots, new_yard, wait_for


def enter(tab, selector, text):
    tab.wait_until(f"document.querySelector({selector!r})")
    tab.evaluate(f"""{{
        const field = document.querySelector({selector!r})
        field.focus()
        field.select()
        document.execCommand({"insertText" if text else "delete"!r}, false, {text!r})
        field.form.requestSubmit()
    }}""")


with new_yard() as admin:
    admin.call("kinds/add_usual")
    ann, sale_id = invite(admin, "ann"), add_sale(admin)
    list_lots(admin, sale_id, kind_ids(admin)["Ewes"], range(1, 2))

    def line():
        return ann.call("board/lines", sale_id=sale_id)[0]

    with new_tab() as tab:
        tab.visit(ann, f"/sales/{sale_id}")
        tab.click("Ewes")  # Once this shows as chosen, the page has loaded.
        tab.wait_for("[aria-pressed=true]", "Ewes")
        for typed, saved in ("1,240", 1240), ("", None), ("70.0", 70):
            enter(tab, ".weight-form input", typed)
            wait_for(lambda: line().get("my_estimate") == saved)
            tab.wait_for(".tally dd", "0" if saved else "1")
            tab.wait_until("!document.querySelector('[aria-busy=true]')")

    admin.call("scale/close", seen=line()["entry"])
    admin.call("scale/weigh", seen=line()["entry"], weight=100)
    with new_tab() as tab:
        tab.visit(admin, f"/lots/{line()['entry']['listing']['id']}")
        tab.click("Correct the reading")
        enter(tab, "dialog [inputmode=decimal]", "1,240")
        wait_for(lambda: line()["entry"]["stage"]["weighed"]["weight"] == 1240)

        tab.visit(admin, "/kinds")
        tab.click("Edit Ewes")
        enter(tab, "dialog [inputmode=decimal]", "7.5")
        wait_for(lambda: admin.call("kinds/list")[-1]["details"]["margin"] == "7.5")
