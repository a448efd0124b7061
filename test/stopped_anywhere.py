#!/usr/bin/env python3
"""Wherever a window is stopped, and whatever it was about to save, the game that was played
meanwhile is the one that's left."""
import itertools
import json
import time

from driver.chromium import MAIN_BUTTON, SAVE_KEY, STALL, WAKE, Browser, Window, site_and_profile
from driver.saves import BEFORE_ANY_GAME, MOVES, game

# Each step is a save, the controls to press first, and the one whose press saves. Where there's no
# such control, a timer saves.
STEPS = {
    "the welcome": (BEFORE_ANY_GAME, [], MAIN_BUTTON),
    "a rival's turn": (game(0), [], None),
    "the claim": (game(2), ["input[aria-label='Speed 3']"], MAIN_BUTTON),
    "the run": (game(15), [], MAIN_BUTTON),
    "two dice": (game(16), [], None),
    "the dawn": (game(19), [], MAIN_BUTTON),
    "starting over": (game(2), ["[aria-label='New game']"], "dialog button:last-of-type"),
}

# These scripts stall the page just before or after the press, or in the middle of its save.
STOPS = {
    "before": lambda press: f"{STALL}; {press}",
    "after": lambda press: f"{press}; {STALL}",
    "in the middle of": lambda press: f"""{{
        const write = Storage.prototype.setItem
        Storage.prototype.setItem = function (key, text) {{
            if (key === '{SAVE_KEY}') {{ Storage.prototype.setItem = write; {STALL} }}
            write.call(this, key, text)
        }}
        {press}
    }}""",
}


def check(other, window, step, stop):
    save, first, control = STEPS[step]
    other.save(save)
    window.reload()
    for selector in first:
        window.click(selector)
    window.stall(STOPS[stop](f"{window.wait_for(control)}.click()" if control else ""))

    # The other window stores something else, plays the game on to night 2, and perhaps begins another,
    # or saves a move that only a newer version can read.
    played = [game(count) for count in range(len(save["moves"]) + 1, len(MOVES) + 1)]
    if step in ["two dice", "the dawn"]:
        played += [game(count, seed=1) for count in range(3)]
    is_unreadable = step in ["a rival's turn", "the run"]
    if is_unreadable:
        played.append({"seed": 64, "moves": MOVES + ["sneeze"]})
    other.evaluate("localStorage.unrelated = Math.random(); writes = []")
    for save in played:
        other.save(save)

    time.sleep(0.3 if control else 1.3)
    WAKE.release()
    time.sleep(0.4)

    where = f"stopped {stop} {step}"
    window.wait_for(".panel [role=alert]" if is_unreadable else ".speeds")
    shown = window.texts(".night, .panel, .plate")
    assert json.loads(other.evaluate(f"localStorage['{SAVE_KEY}']")) == played[-1], where
    window.reload()
    assert window.texts(".night, .panel, .plate") == shown, where

    # Only a write that had already begun may land, even for a moment.
    assert stop == "in the middle of" or SAVE_KEY not in other.evaluate("writes"), where


with site_and_profile() as (address, profile), Browser(profile) as browser:
    # The other window runs no game, so it can't mend anything, as if it had since been closed.
    other, window = Window(browser, address + "licenses.txt"), Window(browser, address)
    other.wait_for("pre")
    other.evaluate("writes = []; onstorage = event => writes.push(event.key)")
    for step, stop in itertools.product(STEPS, STOPS):
        if STEPS[step][2] or stop != "after":
            check(other, window, step, stop)
