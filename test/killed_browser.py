#!/usr/bin/env python3
"""A claim outlasts a browser that's killed."""
import time

from driver.chromium import Browser, Window, site_and_profile

with site_and_profile() as (address, profile):
    with Browser(profile) as browser:
        window = Window(browser, address)
        window.click(".primary")

        # Chromium writes a site's first saves to disk within seconds, and later ones each minute.
        time.sleep(7)
        window.click("input[aria-label='Speed 3']")
        window.click(".primary")
        window.wait_for(".stake")
        time.sleep(3)

    with Browser(profile) as browser:
        window = Window(browser, address)
        window.wait_for(".stake")
        claimed = window.evaluate(window.wait_for(".mouse-you .claimed") + ".textContent")
        assert claimed == "3", f"the player claimed 3, but the page shows {claimed}"
