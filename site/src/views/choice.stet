// A radio button that looks like a tile, and is chosen by Enter as well as by Space.
pub view Choice(
  group: HtmlName,
  label: Str,
  is_chosen: Bool,
  on.choose,
  children: view(),
  is_disabled: Bool = false,
  ...label,
) {
  <label class="choice" ...>
    <input
      type="radio"
      name={group}
      aria-label={label}
      checked={is_chosen}
      disabled={is_disabled}
      on.change={on.choose()}
      on.keydown.enter={on.choose()}
    />
    children()
  </label>
}
