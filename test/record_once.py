#!/usr/bin/env python3
"""A filled-in form records one entry, even if the next screen doesn't come.

Only the built site has its screens as separate downloads, so a page test can't show this.
"""
import json
import os
import sys
import tempfile

sys.dont_write_bytecode = True
from support.chromium import Chromium, Tab
from support.host import Host

SAMPLE_ENTRIES = 39

# Each form's link under Record, its button, and how to fill it in. A field with no text is ticked.
FORMS = {
    "delivery": ("A delivery", "Record the delivery", [("Grower", "Fatma"), ("Net weight in kg", "500")]),
    "step": ("A sort, blend or boxing", "Record the step", [
        ("Write off", None), ("Lot 1", "S-021"), ("kg of lot 1", "5"),
    ]),
    "late": ("A late tip back", "Record the tip back", [
        ("Batch", "B-017"), ("Source lot", "S-012"), ("kg", "5"), ("Reason", "Ali remembered"),
    ]),
    "shipment": ("A shipment", "Record the shipment", [
        ("Buyer", "Anzu"), ("Lot 1", "C-014"), ("Cartons of lot 1", "10"),
    ]),
    "test": ("A lab test", "Record the test", [("Tested lot", "C-014"), ("Passed", None)]),
}

# A lot's page opens a form with that lot in it, which would be ready to send if it started over.
FROM_LOTS = ["step?lot=21&kind=write_off", "late?lot=17", "shipment?lot=14", "test?lot=14"]


def new_entries(tab):
    saved = tab.run("Object.entries(localStorage).find(([key]) => key.endsWith('/trace-book'))?.[1]")
    return json.loads(saved)["entries"][SAMPLE_ENTRIES:] if saved else []


def open_form(browser, host, address, connection):
    host.set_connection("fast")
    tab = Tab(browser, host.address + address)
    tab.find("Cancel")
    host.set_connection(connection)
    return tab


def press_often(tab, button):
    tab.click(button, times=2)
    tab.press_enter()


def the_same_shipment_twice(browser, host):
    tab = open_form(browser, host, "/record/shipment", "slow")
    for count, numbers in [(1, "151–160"), (2, "161–170")]:
        tab.type("Buyer", "Anzu Trading")
        tab.type("Lot 1", "C-014")
        tab.type("Cartons of lot 1", "10")
        assert f"This takes no. {numbers}." in tab.text("main")
        press_often(tab, "Record the shipment")
        assert len(new_entries(tab)) == count, f"{count} filled in, {len(new_entries(tab))} recorded"
        assert tab.text("h1") == "Recorded", tab.text("main")
        assert "Shipped C-014 (10 cartons, 50 kg) to Anzu Trading." in tab.text("main")
        if count == 1:
            tab.click("Record")
            tab.click("A shipment")

    # The lot's page still comes, once it can.
    host.set_connection("fast")
    tab.wait_for("document.querySelector('h1')?.innerText == 'Lot C-014'")
    assert all(numbers in tab.text("tbody") for numbers in ["151–160", "161–170"])
    assert tab.text(".stats > div:last-child").split() == "Left 50 kg 10 cartons".split()
    tab.close()


def one_entry_for_each_filling(browser, host, address, connection):
    link, button, fields = FORMS[address.split("?")[0]]
    tab = open_form(browser, host, f"/record/{address}", connection)
    for count in [1, 2]:
        # An empty form is refused, and that doesn't use it up.
        if count == 2 or "?" not in address:
            press_often(tab, button)
            assert tab.text("form [role=alert]"), tab.text("main")

        for field, text in fields:
            tab.type(field, text) if text else tab.click(field)
        press_often(tab, button)
        assert len(new_entries(tab)) == count, f"{count} filled in, {len(new_entries(tab))} recorded"
        assert tab.text("h1") == "Recorded", tab.text("main")
        tab.click("Record")
        tab.click(link)

    first, second = new_entries(tab)
    assert first == second
    tab.close()


def every_form_is_listed(browser, host):
    tab = open_form(browser, host, "/record/test", "fast")
    tab.click("Record")
    links = tab.run("[...document.querySelectorAll('.record-menu a')].map(link => link.pathname)")
    assert links == [f"/record/{form}" for form in FORMS], links
    tab.close()


with tempfile.TemporaryDirectory() as profile:
    host, browser = Host(os.environ["SITE"]), Chromium(profile)
    try:
        the_same_shipment_twice(browser, host)
        every_form_is_listed(browser, host)
        for address in [*FORMS, *FROM_LOTS]:
            for connection in ["slow", "dropped"]:
                print(address, connection, flush=True)
                one_entry_for_each_filling(browser, host, address, connection)
    finally:
        browser.close()
