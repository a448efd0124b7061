// The button that ends a dawn. It takes the place of the run's, so it does nothing until the
// receipts have been in full sight for a second.
//
// Unlike "Play again", it pays no other heed to an early press, so a player who keeps pressing goes
// on once that second is up. It also judges a press by when the page hears of it.
import ./press_gate { press_gate }
import ./sight { Passage }

// The dawn's fade, in run_prompts.css, takes at least this long.
const fading_time = 900ms

pub view DawnButton(receipts: Passage, children: view(), on.rest) {
  live gate = press_gate(:when_heard)

  task wait_for_reading {
    if not Window.matches_media("(prefers-reduced-motion: reduce)") { await sleep(fading_time) }
    await sight.wait_until_read(receipts)
    @gate.open()
  }

  <button
    class="primary"
    aria-disabled={not @gate.is_open}
    on.pointerdown={@gate.pointer_down(event)}
    on.keydown={@gate.key_down(event)}
    on.click={if @gate.admits(event) { on.rest() }}
  >
    children()
  </button>
}
