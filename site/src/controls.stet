// Controls that several prompts share.

// The panel's main button. The next one may appear in the same place, so the second half of a
// double click is ignored.
pub view Proceed(children: view(), on.press, disabled: Bool = false) {
  <button class="primary" disabled={disabled} on.click={if event.click_count <= 1 { on.press() }}>
    children()
  </button>
}

// A radio button that looks like a tile.
pub view Choice(label: Str, is_chosen: Bool, children: view(), on.choose) {
  <label class="choice">
    <input
      type="radio"
      name="choice"
      aria-label={label}
      checked={is_chosen}
      on.change={on.choose()}
    />
    children()
  </label>
}
