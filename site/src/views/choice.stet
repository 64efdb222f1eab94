// A radio button that looks like a tile.
pub view Choice(
  group: HtmlName,
  label: Str,
  is_chosen: Bool,
  on.choose,
  children: view(),
  is_disabled: Bool = false,
  ...label,
) {
  <label class="choice" ...>
    <input
      type="radio"
      name={group}
      aria-label={label}
      checked={is_chosen}
      disabled={is_disabled}
      on.change={on.choose()}
    />
    children()
  </label>
}
