// Whether the player has had time to see the panel's accounts: a dawn's receipts, or the final
// standings.
import browser
import page

const reading_time = 1s

// Time is counted in glances, so that a stall of any length counts as only one.
const glance = 100ms

// Waits until the accounts have been in full sight for one unbroken second.
pub fn wait_until_read() {
  while not await stay_in_sight(reading_time) { await sleep(glance) }
}

// Whether the accounts are in sight from the next frame until `time` has passed.
fn stay_in_sight(time: Duration) -> Bool {
  _ = await Window.next_frame()

  var watched = 0s
  while are_in_sight() {
    if watched >= time { return true }
    await sleep(glance)
    watched += glance
  }

  false
}

fn are_in_sight() -> Bool {
  prompt = document.query_selector(".prompt") else return false
  is_opaque = window.get_computed_style(prompt).get_property_value("opacity") == "1"

  // If the accounts are taller than the window, it's enough that they fill it.
  (box, window_height) = (page.rect(".prompt .accounts") else return false, F64(Window.size().1))
  shown = min(box.y + box.height, window_height) - max(box.y, 0.0)
  is_in_window = shown.ceil() >= min(box.height, window_height).floor()

  is_opaque and is_in_window and Window.is_visible() and not page.exists("dialog[open]")
}
