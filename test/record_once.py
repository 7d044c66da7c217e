#!/usr/bin/env python3
"""A filled-in form records one entry, even if the next screen doesn't come.

Only the built site has its screens as separate downloads, so a page test can't show this.
"""
import json
import os
import sys
import tempfile

sys.dont_write_bytecode = True
from support.chromium import Chromium, Tab
from support.host import Host

SAMPLE_ENTRIES = 39


def new_entries(tab):
    saved = tab.run("Object.entries(localStorage).find(([key]) => key.endsWith('/trace-book'))?.[1]")
    return json.loads(saved)["entries"][SAMPLE_ENTRIES:] if saved else []


def open_form(browser, host, address, connection):
    host.set_connection("fast")
    tab = Tab(browser, host.address + address)
    tab.find("Cancel")
    host.set_connection(connection)
    return tab


def press_often(tab, button):
    tab.click(button, times=2)
    tab.press_enter()


def the_same_shipment_twice(browser, host):
    tab = open_form(browser, host, "/record/shipment", "slow")
    for count, numbers in [(1, "151–160"), (2, "161–170")]:
        tab.type("Buyer", "Anzu Trading")
        tab.type("Lot 1", "C-014")
        tab.type("Cartons of lot 1", "10")
        assert f"This takes no. {numbers}." in tab.text("main")
        press_often(tab, "Record the shipment")
        assert len(new_entries(tab)) == count, f"{count} filled in, {len(new_entries(tab))} recorded"
        assert tab.text("h1") == "Recorded", tab.text("main")
        assert "Shipped C-014 (10 cartons, 50 kg) to Anzu Trading." in tab.text("main")
        if count == 1:
            tab.click("Record")
            tab.click("A shipment")

    # The lot's page still comes, once it can.
    host.set_connection("fast")
    tab.wait_for("document.querySelector('h1')?.innerText == 'Lot C-014'")
    assert all(numbers in tab.text("tbody") for numbers in ["151–160", "161–170"])
    assert tab.text(".stats > div:last-child").split() == "Left 50 kg 10 cartons".split()
    tab.close()


with tempfile.TemporaryDirectory() as profile:
    host, browser = Host(os.environ["SITE"]), Chromium(profile)
    try:
        the_same_shipment_twice(browser, host)
    finally:
        browser.close()
