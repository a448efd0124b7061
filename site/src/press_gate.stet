// What the dawn's button and "Play again" share. Each takes the place of a button that an impatient
// player may still be pressing, so it starts shut, and forgets any press that began before it
// opened. Each button's own file says when it opens, and what else an early press does.
//
// A shut button is `aria-disabled`, and not `disabled`, so that the focus can wait on it. It then
// still gets events, and has to pass them here.
import browser

// A busy page may hear of a press well after it was made. This says which of those times counts.
pub type Timing = when_heard | when_made

pub fn is_pressing_key(event: KeyEvent) -> Bool { event.key is " " | "Enter" }

pub helper press_gate(timing: Timing) {
  // This is on the clock of the events' time stamps.
  var open_since: F64? = none
  var was_pointer_early = false

  pub live is_open = @open_since is not none

  pub fn open() { @open_since = window.performance.now() }

  pub fn shut() { @open_since = none }

  pub fn is_early(time_stamp: F64) -> Bool {
    since = @open_since else return true
    timing == :when_made and time_stamp < since
  }

  // A pointer clicks as it's let go, so what counts is when it went down.
  pub fn pointer_down(event: PointerEvent) { @was_pointer_early = is_early(event.time_stamp) }

  // A key that's early, or that's repeating because it's held, is kept from clicking at all.
  pub fn key_down(event: KeyEvent) {
    if is_pressing_key(event) and (event.repeat or is_early(event.time_stamp)) {
      event.prevent_default()
    }
  }

  pub fn admits(click: PointerEvent) -> Bool {
    // A click that a key or a script makes has a count of 0. No pointer went down for it, so it
    // mustn't be blamed for an earlier one that did.
    is_by_pointer = click.click_count > 0
    not is_early(click.time_stamp) and not (is_by_pointer and @was_pointer_early)
  }
}
