// The button that gives up a finished game for a new one. It takes the place of the dawn's, which
// an impatient player may still be pressing, so it does nothing until the standings have been in
// full sight for a second with no press on it.
import browser
import ./sight

type Press = pointer(id: Int) | key(name: Text)

pub view AgainButton(on.again) {
  // This is on the clock of the events' time stamps, since a busy page may hear of a press late.
  var ready_since: F64? = none
  var early_presses = 0
  var held = Set<Press>()
  var was_pointer_early = false

  task wait_for_quiet {
    run while @held.is_empty()
    restart on @early_presses

    await sight.wait_until_read()
    @ready_since = window.performance.now()
  }

  fn is_early(time_stamp: F64) -> Bool { time_stamp < (@ready_since else return true) }

  fn start_afresh() {
    @ready_since = none
    @early_presses += 1
  }

  fn hold(press: Press) {
    start_afresh()
    @held.add(press)
  }

  fn let_go(press: Press) { @held.swap_remove(press) }

  // An early press is held until it ends or leaves the button, after which its end goes unheard.
  <button
    class="primary"
    aria-disabled={@ready_since is none}
    on.pointerdown={
      @was_pointer_early = is_early(event.time_stamp)

      // The other buttons never click, and a menu may swallow their release.
      if @was_pointer_early and event.button == 0 { hold(:pointer(event.id)) }
    }
    on.pointerup={let_go(:pointer(event.id))}
    on.pointerleave={let_go(:pointer(event.id))}
    on.keydown={
      if event.key is not " " | "Enter" { return }
      if is_early(event.time_stamp) { hold(:key(event.key)) }
      if event.repeat or @ready_since is none { event.prevent_default() }
    }
    on.keyup={let_go(:key(event.key))}
    on.blur={@held.retain(press => press is :pointer(_))}
    on.click={
      if is_early(event.time_stamp) or (event.click_count > 0 and @was_pointer_early) {
        start_afresh()
      } else {
        on.again()
      }
    }
  >
    "Play again"
  </button>
}
