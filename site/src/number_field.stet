// A setting that takes effect as it's typed. While what's typed isn't allowed, the field says which
// value is in force.
pub view NumberField<T: Shown + Equal + Owned + Copy>(
  label: Str,
  unit: Str = "",
  current: T,
  parse: fn(Text) -> T?,
  allowed: Str,
  on.edit: T,
) {
  var draft = "{current}"
  live typed = parse(@draft.trim().replace(",", "."))

  task follow_project {
    restart on current

    if @typed != current { @draft = "{current}" }
  }

  <label class="number-field">
    {label}
    <span class="input">
      <input
        aria-label={label}
        aria-invalid={@typed is none}
        value={edit @draft}
        on.input={if @typed is some(number) { on.edit(number) }}
      />
      if not unit.is_empty() { <span class="muted">{unit}</span> }
    </span>
    if @typed is none {
      <small class="danger" role="alert">"Enter {allowed}. Still using {current}."</small>
    }
  </label>
}
