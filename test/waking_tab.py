#!/usr/bin/env python3
"""A window that's stopped while Bramble has the floor joins the game that another has played."""
import os
import signal
import time

from driver.chromium import MAIN_BUTTON, WAKE, Browser, Window, site_and_profile
from driver.saves import BEFORE_ANY_GAME


def claim(window):
    window.click("input[aria-label='Speed 3']")
    window.click(MAIN_BUTTON)
    window.wait_for(".stake")


def play_to_second_night(window):
    claim(window)
    window.click(".decline")
    window.click(".prompt:has(.shout) input[aria-label='Sloe']")
    window.click(MAIN_BUTTON)
    window.click(".prompt:has(.stakes) > .primary")
    window.wait_for(".dawn")
    window.click(MAIN_BUTTON)
    window.wait_for(".speeds")
    assert window.texts(".night") == ["Night 2 of 7"]


def play_new_game_to_pledge(window):
    window.click("[aria-label='New game']")
    window.click("dialog button:last-of-type")
    claim(window)


with site_and_profile() as (address, profile), Browser(profile) as browser:
    windows = player, stalled, suspended = [Window(browser, address) for _ in range(3)]
    for window in windows:
        window.wait_for(".panel")
    process = suspended.find_process()

    for play in [play_to_second_night, play_new_game_to_pledge]:
        player.save(BEFORE_ANY_GAME)
        for window in windows:
            window.reload()

        stalled.click(".primary")
        time.sleep(0.3)
        stalled.stall()
        os.kill(process, signal.SIGSTOP)

        # A window that wakes hears what it has missed one write at a time. With this one first,
        # its timer is sure to run before it has heard of any move.
        player.evaluate(player.wait_for("[aria-label='Mute']") + ".click()")
        play(player)
        latest = player.texts(".night, .panel, .plate")
        WAKE.release()
        os.kill(process, signal.SIGCONT)
        time.sleep(1.5)

        for window in windows:
            assert window.texts(".night, .panel, .plate") == latest, f"{play.__name__} was undone"
            window.reload()
            assert window.texts(".night, .panel, .plate") == latest, f"{play.__name__} was lost"
