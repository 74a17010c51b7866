#!/usr/bin/env python3
"""A game or a replay is heard just when its Sound button is lit, whichever tab lit it."""
import sys
import time

sys.dont_write_bytecode = True
from support.chromium import Tab, new_profile

COUNT_NOTES = """
    window.notes = 0
    const start = OscillatorNode.prototype.start
    OscillatorNode.prototype.start = function (when) {
        if (this.context.state == "running") notes += 1
        start.call(this, when)
    }
"""

SOUND_BUTTON = """
    [...document.querySelectorAll("button")].find(it => it.textContent.trim() == "Sound")
"""


def toggle_in_another_tab(browser):
    other = Tab(browser)
    other.click("Continue")
    other.click("Sound")
    other.close()


def expect_silence(tab):
    tab.wait_until(f"{SOUND_BUTTON}.ariaPressed == 'false'")
    before = tab.read("notes")
    time.sleep(1)
    assert tab.read("notes") == before


def expect_chimes(tab):
    tab.wait_until(f"{SOUND_BUTTON}.ariaPressed == 'true'")
    tab.wait_until(f"notes >= {tab.read('notes') + 3}", seconds=20)


with new_profile() as start_browser, start_browser() as browser:
    tab = Tab(browser)
    for button in ["Play First Light", "Sound", "Rings"]:
        tab.click(button)
    tab.close()

    tab = Tab(browser, COUNT_NOTES)
    tab.click("Continue")
    tab.wait_for(".paused")
    toggle_in_another_tab(browser)
    tab.click("Resume")
    tab.park(1.3)
    expect_chimes(tab)
    tab.click("Sound")
    expect_silence(tab)
