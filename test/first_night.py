#!/usr/bin/env python3
"""README.md's line for the console deals its first night, even in place of another game.
sample_games.tests plays the rest of that night."""
from pathlib import Path

from driver.chromium import Browser, Window, site_and_profile

readme = (Path(__file__).parent.parent / "README.md").read_text(encoding="utf-8")
[line] = [line for line in readme.splitlines() if line.startswith("    localStorage")]

with site_and_profile() as (address, profile), Browser(profile) as browser:
    window = Window(browser, address)
    window.click(".primary")
    window.wait_for(".speeds")
    window.evaluate(f"window.isOld = true; {line}")
    window.wait_until("!window.isOld && document.querySelector('.speeds') !== null")
    window.click("input[aria-label='Speed 2']")
    window.click(".primary")
    window.wait_for(".stake")
    assert window.texts(".claimed") == ["6", "3", "2", "4", "5"], window.texts(".claimed")
    assert window.texts(".hand strong") == ["Your secret speed is 4."]
