#!/usr/bin/env python3
"""The dawn's button waits until the receipts have been opaque for a second. A page test's clock
doesn't move the style sheet's fade, so this watches the real one."""
from driver.chromium import MAIN_BUTTON, Browser, Window, site_and_profile
from driver.saves import game

# This notes the first frame that has the receipts in full, and the first that has the button.
WATCH = f"""{{
    window.seenAt = window.readyAt = null
    const watch = () => {{
        const dawn = document.querySelector('.dawn'), now = performance.now()
        if (dawn && getComputedStyle(dawn).opacity === '1') seenAt ??= now
        if (dawn && document.querySelector('{MAIN_BUTTON}')) readyAt ??= now
        if (!seenAt || !readyAt) requestAnimationFrame(watch)
    }}
    watch()
}}"""

with site_and_profile() as (address, profile), Browser(profile) as browser:
    window = Window(browser, address)
    window.wait_for(".panel")
    for motion in ["no-preference", "reduce"]:
        features = [{"name": "prefers-reduced-motion", "value": motion}]
        window.call("Emulation.setEmulatedMedia", features=features)
        window.save(game(18))  # One die is left.
        window.reload()
        window.evaluate(WATCH)
        window.wait_until("seenAt && readyAt")
        waited = window.evaluate("readyAt - seenAt")
        assert waited >= 1000, f"with {motion} motion, the receipts got {waited:.0f} ms"
