#!/usr/bin/env python3
"""A press on "Play again" is judged by when it was made, however late a busy page hears of it, and
one at dawn by when it's heard. A page test can't delay a press, so this sends ones that bear an
earlier time."""
import time

from driver.chromium import MAIN_BUTTON, Browser, Window, site_and_profile
from driver.saves import fatal_dawn


def middle(window):
    box = window.evaluate(window.wait_for(".panel .primary") + ".getBoundingClientRect().toJSON()")
    return {"x": box["x"] + box["width"] / 2, "y": box["y"] + box["height"] / 2}


def click(window, made_at):
    mouse = {"button": "left", "clickCount": 1, **middle(window)}
    for step in ["mousePressed", "mouseReleased"]:
        window.call("Input.dispatchMouseEvent", type=step, timestamp=made_at, **mouse)


def tap(window, made_at):
    for step, fingers in [("touchStart", [middle(window)]), ("touchEnd", [])]:
        window.call("Input.dispatchTouchEvent", type=step, timestamp=made_at, touchPoints=fingers)


def enter(window, made_at):
    window.evaluate(window.wait_for(".panel .primary") + ".focus()")
    for step in ["keyDown", "keyUp"]:
        window.call("Input.dispatchKeyEvent", type=step, timestamp=made_at, key="Enter", text="\r")


with site_and_profile() as (address, profile), Browser(profile) as browser:
    window = Window(browser, address)
    window.wait_for(".panel")
    for press in [click, tap, enter]:
        window.save(fatal_dawn())
        window.reload()
        window.wait_for(MAIN_BUTTON)
        too_soon = time.time() + 0.9
        press(window, time.time())
        window.wait_until("document.querySelector('.dawn') === null")

        window.wait_for(MAIN_BUTTON)
        time.sleep(1)
        press(window, too_soon)
        time.sleep(0.5)
        assert window.texts(".panel h2") == ["The cat wins."], f"an early {press.__name__} counted"

        window.wait_for(MAIN_BUTTON)
        press(window, time.time())
        window.wait_until("document.querySelector('.night').textContent === 'Night 1 of 7'")

    for press in [click, tap, enter]:
        window.save(fatal_dawn())
        window.reload()
        too_soon = time.time()
        window.wait_for(MAIN_BUTTON)
        press(window, too_soon)
        window.wait_until("document.querySelector('.dawn') === null")
