// The button that ends a dawn. It takes the place of the run's, which an impatient player may still
// be pressing, so it does nothing until the receipts have been in full sight for a second.
import browser
import page

// The dawn's fade, in run_prompts.css, takes at least this long.
const fading_time = 900ms
const reading_time = 1s

// Time is counted in glances, so that a stall of any length counts as only one.
const glance = 100ms

pub view DawnButton(children: view(), on.rest) {
  var is_ready = false
  var was_pointer_early = false

  task wait_for_reading {
    if not Window.matches_media("(prefers-reduced-motion: reduce)") { await sleep(fading_time) }
    while not await stay_in_sight(reading_time) { await sleep(glance) }
    @is_ready = true
  }

  // Unlike `disabled`, `aria-disabled` lets the focus wait here. A pointer or the space bar clicks
  // as it's let go, so what counts is when it went down.
  <button
    class="primary"
    aria-disabled={not @is_ready}
    on.pointerdown={@was_pointer_early = not @is_ready}
    on.keydown={
      if event.key is " " | "Enter" and (event.repeat or not @is_ready) { event.prevent_default() }
    }
    on.click={if @is_ready and not (event.click_count > 0 and @was_pointer_early) { on.rest() }}
  >
    children()
  </button>
}

// Whether the receipts are in sight from the next frame until `time` has passed.
fn stay_in_sight(time: Duration) -> Bool {
  _ = await Window.next_frame()

  var watched = 0s
  while are_in_sight() {
    if watched >= time { return true }
    await sleep(glance)
    watched += glance
  }

  false
}

fn are_in_sight() -> Bool {
  dawn = document.query_selector(".dawn") else return false
  is_opaque = window.get_computed_style(dawn).get_property_value("opacity") == "1"

  // If the receipts are taller than the window, it's enough that they fill it.
  (box, window_height) = (page.rect(".dawn .accounts") else return false, F64(Window.size().1))
  shown = min(box.y + box.height, window_height) - max(box.y, 0.0)
  is_in_window = shown.ceil() >= min(box.height, window_height).floor()

  is_opaque and is_in_window and Window.is_visible() and not page.exists("dialog[open]")
}
