// Whether the player has had time to read something on the page.
import browser
import page

// The CSS selectors of what's to be read, and of the element around it that may be fading in.
pub data Passage { words: Text, sheet: Text }

const reading_time = 1s

// Time is counted in glances, so that a stall of any length counts as only one.
const glance = 100ms

// Waits until a passage has been in full sight for one unbroken second.
pub fn wait_until_read(passage: Passage) {
  while not await stays_in_sight(passage, reading_time) { await sleep(glance) }
}

// Whether it is in sight from the next frame until `time` has passed.
fn stays_in_sight(passage: Passage, time: Duration) -> Bool {
  _ = await Window.next_frame()

  var watched = 0s
  while is_in_sight(passage) {
    if watched >= time { return true }
    await sleep(glance)
    watched += glance
  }

  false
}

fn is_in_sight(passage: Passage) -> Bool {
  sheet = document.query_selector(passage.sheet) else return false
  is_opaque = window.get_computed_style(sheet).get_property_value("opacity") == "1"

  // If the words are taller than the window, it's enough that they fill it.
  (box, window_height) = (page.rect(passage.words) else return false, F64(Window.size().1))
  shown = min(box.y + box.height, window_height) - max(box.y, 0.0)
  is_in_window = shown.ceil() >= min(box.height, window_height).floor()

  is_opaque and is_in_window and Window.is_visible() and not page.exists("dialog[open]")
}
