// Where the browser keeps the save, and what happens if it can't be read.
//
// The save is the text in `:unsent`, the only area that outlasts a browser that's killed. If
// there's no text there at all, it's the one in `:local`, where earlier versions saved. If the save
// can't be read there's no game, and no other text stands in for it.
import storage
import ./save { Save, is_readable }

pub const save_key = "who-bells-the-cat"

fn stored_text() -> Text? {
  Storage.get(:unsent, save_key) else Storage.get(:local, save_key)
}

fn find_unreadable() -> Text? {
  text = try stored_text()
  if is_readable(text) { none } else { text }
}

// Only session.stet makes one of these, so nothing else can write through it.
pub helper guarded() {
  // These two follow `stored_text`, except that a slot passes over a text that it can't read.
  live local = storage.slot(save_key, Save {})
  live unsent = storage.slot(save_key, @local.value, area: :unsent)

  // The save's text, if it can't be read.
  pub var unreadable: Text? = find_unreadable()
  live other_tabs = storage.watch(save_key, on.outside_change: look_again())

  // An unreadable text that the player has replaced, but that's still there since storage is full.
  var lingering: Text? = none

  pub live value = if @unreadable is none { @unsent.value } else { Save {} }

  pub fn look_again() {
    found = find_unreadable()
    if found != @lingering { @lingering = none }
    @unreadable = if @lingering is none { found } else { none }
  }

  // Edits the newest save. Returns false, and leaves it alone, if it can't be read.
  pub fn change(edit_save: pure fn(edit Save)) -> Bool {
    look_again()
    if @unreadable is not none { return false }
    @unsent.change(edit_save)
    true
  }

  // Puts `fresh` in place of a save that can't be read, if its text is still `agreed_text`.
  pub fn replace_unreadable(agreed_text: Str, fresh: Save) {
    look_again()
    if @unreadable != agreed_text { return }
    @unsent.set(fresh)
    if @unsent.has_failed { @lingering = agreed_text }
    look_again()
  }
}
