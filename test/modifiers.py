#!/usr/bin/env python3
"""The wheel with Ctrl, the right button, and B with Alt or Ctrl do nothing to a game.

A page test can neither hold Ctrl over the wheel nor choose the point of a right click.
"""
import sys
import time

sys.dont_write_bytecode = True
from support.chromium import Tab, new_profile

NO_KEY, ALT, CTRL = 0, 1, 2


def on_sky(tab, orbit):
    return tab.read(f"""(() => {{
        const box = document.querySelector(".sky").getBoundingClientRect()
        const unit = Math.min(box.width, box.height) / 3.2
        return {{ x: box.x + box.width / 2 + {orbit} * unit, y: box.y + box.height / 2 }}
    }})()""")


def roll(tab, held):
    tab.send("Input.dispatchMouseEvent", type="mouseWheel", deltaX=0, deltaY=100, modifiers=held,
             **on_sky(tab, 1.2))


def click(tab, button):
    for kind in ["mousePressed", "mouseReleased"]:
        tab.send("Input.dispatchMouseEvent", type=kind, button=button, clickCount=1,
                 **on_sky(tab, 1.2))


def press_b(tab, held):
    for kind in ["keyDown", "keyUp"]:
        tab.send("Input.dispatchKeyEvent", type=kind, key="b", code="KeyB", modifiers=held)


AIM = "Number(document.querySelector('.orbit input').value)"

with new_profile() as start_browser, start_browser() as browser:
    tab = Tab(browser)
    tab.click("Play First Light")
    tab.wait_until("document.querySelector('[role=timer]')?.textContent >= '0:01'")
    roll(tab, CTRL)
    click(tab, "right")
    for held in [ALT, CTRL]:
        press_b(tab, held)
    time.sleep(1)
    assert tab.read(AIM) == 1.5 and tab.texts(".paused") == []

    # Each does act when it's plain.
    roll(tab, NO_KEY)
    tab.wait_until(f"{AIM} == 1.48", seconds=20)
    click(tab, "left")
    tab.wait_until(f"Math.abs({AIM} - 1.2) < 0.011", seconds=20)
    press_b(tab, NO_KEY)
    tab.wait_for(".paused")
