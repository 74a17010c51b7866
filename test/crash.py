#!/usr/bin/env python3
"""A win's time and medals outlast a browser that's killed, whether or not its world is deleted."""
import concurrent.futures
import sys
import time

sys.dont_write_bytecode = True
from support.chromium import Tab, new_profile


def win_and_crash(deletes_world):
    with new_profile() as start_browser:
        with start_browser() as browser:
            tab = Tab(browser)
            tab.click("Play First Light")
            tab.park(1.3)
            tab.click("Fast")
            tab.wait_for(".medals")
            earned = tab.texts(".figures dd")[:1], tab.texts(".earned strong")
            if deletes_world:
                for button in ["Worlds", "Delete ", "Delete it"]:
                    tab.click(button)
                tab.wait_for(".gallery > .empty")
            else:
                time.sleep(1)

        with start_browser() as browser:
            tab = Tab(browser)
            tab.wait_until("!!document.querySelector('.best')", seconds=20)
            shown = tab.texts(".best time"), tab.texts(".best .earned")
            assert shown == earned, f"the menu has {shown}, and not {earned}"
            tab.click("Worlds")
            tab.wait_for(".named, .gallery > .empty")
            assert len(tab.texts(".named")) == (0 if deletes_world else 1)


with concurrent.futures.ThreadPoolExecutor() as pool:
    list(pool.map(win_and_crash, [False, True]))
