// The button that ends a dawn. It takes the place of the run's, which an impatient player may still
// be pressing, so it does nothing until the receipts have been in full sight for a second.
import ./sight

// The dawn's fade, in run_prompts.css, takes at least this long.
const fading_time = 900ms

pub view DawnButton(children: view(), on.rest) {
  var is_ready = false
  var was_pointer_early = false

  task wait_for_reading {
    if not Window.matches_media("(prefers-reduced-motion: reduce)") { await sleep(fading_time) }
    await sight.wait_until_read()
    @is_ready = true
  }

  // Unlike `disabled`, `aria-disabled` lets the focus wait here. A pointer or the space bar clicks
  // as it's let go, so what counts is when it went down.
  <button
    class="primary"
    aria-disabled={not @is_ready}
    on.pointerdown={@was_pointer_early = not @is_ready}
    on.keydown={
      if event.key is " " | "Enter" and (event.repeat or not @is_ready) { event.prevent_default() }
    }
    on.click={if @is_ready and not (event.click_count > 0 and @was_pointer_early) { on.rest() }}
  >
    children()
  </button>
}
