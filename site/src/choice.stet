// A radio button that looks like a tile.
pub view Choice(label: Str, is_chosen: Bool, children: view(), on.choose) {
  <label class="choice">
    <input
      type="radio"
      name="choice"
      aria-label={label}
      checked={is_chosen}
      on.change={on.choose()}
    />
    children()
  </label>
}
