#!/usr/bin/env python3
"""A game or a replay is heard just when its Sound button is lit, whichever tab lit it."""
import sys
import time

sys.dont_write_bytecode = True
from support.chromium import Tab, new_profile

COUNT_NOTES = """
    window.notes = 0
    const start = OscillatorNode.prototype.start
    OscillatorNode.prototype.start = function (when) {
        if (this.context.state == "running") notes += 1
        start.call(this, when)
    }
"""

SOUND_BUTTON = """
    [...document.querySelectorAll("button")].find(it => it.textContent.trim() == "Sound")
"""


def start_anew(tab):
    for button in ["Play First Light", "Start new game"]:
        tab.click(button)
    tab.park(1.3)


def continue_game(tab):
    for button in ["Continue", "Resume"]:
        tab.click(button)
    tab.park(1.3)


def watch_replay(tab):
    continue_game(tab)
    tab.park(1.0)
    for button in ["Fast", "Watch"]:
        tab.click(button)


def toggle_here(tab):
    tab.click("Sound")


def toggle_elsewhere(tab):
    tab.click("Pause")
    other = Tab(tab.browser)
    other.click("Continue" if other.texts(".continue") else "Play First Light")
    other.click("Sound")
    other.close()
    tab.click("Play")


def expect_silence(tab):
    tab.wait_until(f"{SOUND_BUTTON}.ariaPressed == 'false'")
    before = tab.read("notes")
    time.sleep(1)
    assert tab.read("notes") == before


def expect_chimes(tab):
    tab.wait_until(f"{SOUND_BUTTON}.ariaPressed == 'true'")
    tab.wait_until(f"notes >= {tab.read('notes') + 3}", seconds=20)


with new_profile() as start_browser, start_browser() as browser:
    tab = Tab(browser)
    for button in ["Play First Light", "Sound", "Rings"]:
        tab.click(button)
    tab.close()

    # Each tab is muted from the time that it opens until its game is under way.
    for begin, turn_on, turn_off in [
        (continue_game, toggle_elsewhere, toggle_here),
        (start_anew, toggle_here, toggle_elsewhere),
        (start_anew, toggle_elsewhere, toggle_elsewhere),
        (watch_replay, toggle_elsewhere, toggle_here),
    ]:
        print(begin.__name__, turn_on.__name__, turn_off.__name__, flush=True)
        tab = Tab(browser, COUNT_NOTES)
        begin(tab)
        turn_on(tab)
        expect_chimes(tab)
        turn_off(tab)
        expect_silence(tab)
        tab.close()
