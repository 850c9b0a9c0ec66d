// One radio button of a group, drawn as a chip that's large enough for a finger.
pub view Chip(
  group: HtmlName,
  label: Str,
  is_chosen: Bool,
  on.choose,
  full_label: Str? = none,
  children: view(),
) {
  <label class="choice">
    <input
      type="radio"
      name={group}
      aria-label={full_label}
      checked={is_chosen}
      on.change={on.choose()}
    />
    children()
    {label}
  </label>
}
