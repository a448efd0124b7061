#!/usr/bin/env python3
"""With forced colors, every choice in the prompts still shows once the focus has left it. A page
test can't force colors, so this compares pictures."""
import json
import time

from driver.chromium import Browser, Window, site_and_profile
from driver.saves import game

# The share of two pictures' pixels that plainly differ.
COMPARE = """async (...pictures) => {
    const [before, after] = await Promise.all(pictures.map(async picture => {
        const bytes = Uint8Array.from(atob(picture), letter => letter.charCodeAt(0))
        const bitmap = await createImageBitmap(new Blob([bytes]))
        const pen = new OffscreenCanvas(bitmap.width, bitmap.height).getContext('2d')
        pen.drawImage(bitmap, 0, 0)
        return new Uint32Array(pen.getImageData(0, 0, bitmap.width, bitmap.height).data.buffer)
    }))
    const green = pixel => pixel >> 8 & 255
    const changed = before.filter((pixel, at) => Math.abs(green(pixel) - green(after[at])) > 96)
    return changed.length / before.length
}"""


def picture(window, element):
    window.evaluate("document.activeElement.blur()")
    time.sleep(0.2)
    box = window.evaluate(f"{element}.getBoundingClientRect().toJSON()")
    clip = {side: box[side] for side in ["x", "y", "width", "height"]}
    return window.call("Page.captureScreenshot", clip={**clip, "scale": 1})["data"]


def check_prompt(window, moves_made):
    window.save(game(moves_made))
    window.reload()
    count = len(window.texts(".panel input"))
    assert count >= 4, "the prompt has no choices"
    for at in range(count):
        control = f"document.querySelectorAll('.panel input')[{at}]"
        before = picture(window, control)
        window.evaluate(f"{control}.click()")
        after = picture(window, control)
        changed = window.evaluate(f"({COMPARE})(...{json.dumps([before, after])})")
        name = window.evaluate(f"{control}.ariaLabel ?? {control}.labels[0].textContent")
        assert changed > 0.2, f"choosing {name} changed {changed:.0%} of it"


with site_and_profile() as (address, profile), Browser(profile) as browser:
    window = Window(browser, address)
    window.wait_for(".panel")
    for scheme in ["light", "dark"]:
        media = {"forced-colors": "active", "prefers-color-scheme": scheme}
        features = [{"name": name, "value": value} for name, value in media.items()]
        window.call("Emulation.setEmulatedMedia", features=features)

        # These are the player's turns to claim, to pledge and to vote.
        for moves_made in [2, 7, 12]:
            check_prompt(window, moves_made)
