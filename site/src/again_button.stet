// The button that gives up a finished game for a new one. It takes the place of the dawn's, so it
// does nothing until the standings have been in full sight for a second with no press on it.
//
// It's stricter than the dawn's, since a stray press here loses the game for good. An early press
// starts the second afresh, and holds it up until it's let go. A press is judged by when it was
// made, however late the page hears of it.
import ./press_gate { is_pressing_key, press_gate }
import ./sight { Passage }

type Press = pointer(id: Int) | key(name: Text)

pub view AgainButton(standings: Passage, on.again) {
  live gate = press_gate(:when_made)
  var early_presses = 0
  var held = Set<Press>()

  task wait_for_quiet {
    run while @held.is_empty()
    restart on @early_presses

    await sight.wait_until_read(standings)
    @gate.open()
  }

  fn start_afresh() {
    @gate.shut()
    @early_presses += 1
  }

  fn hold(press: Press) {
    start_afresh()
    @held.add(press)
  }

  fn let_go(press: Press) { @held.swap_remove(press) }

  // An early press is held until it ends or leaves the button, after which its end goes unheard.
  <button
    class="primary"
    aria-disabled={not @gate.is_open}
    on.pointerdown={
      @gate.pointer_down(event)

      // The other buttons never click, and a menu may swallow their release.
      if @gate.is_early(event.time_stamp) and event.button == 0 { hold(:pointer(event.id)) }
    }
    on.pointerup={let_go(:pointer(event.id))}
    on.pointerleave={let_go(:pointer(event.id))}
    on.keydown={
      @gate.key_down(event)
      if is_pressing_key(event) and @gate.is_early(event.time_stamp) { hold(:key(event.key)) }
    }
    on.keyup={let_go(:key(event.key))}
    on.blur={@held.retain(press => press is :pointer(_))}
    on.click={if @gate.admits(event) { on.again() } else { start_afresh() }}
  >
    "Play again"
  </button>
}
