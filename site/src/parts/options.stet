// A question whose answers are radio buttons.

// `id` has to be unique on the page. An option that has a `hint` is drawn as a card.
pub view Options<T: Equal + Owned + Copy>(
  id: HtmlName,
  question: Str,
  options: [T],
  chosen: T?,
  label: fn(T) -> Text,
  hint: fn(T) -> Text,
  help: Str = "",
  on.choose: T,
) {
  <fieldset id={id} class="options">
    <legend>{question}</legend>
    if not help.is_empty() { <p class="help">{help}</p> }
    <div>
      for i, option in options key i {
        <label>
          <input type="radio" name={id} checked={chosen == option} on.change={on.choose(option)}/>
          <span>{label(option)}</span>
          if not hint(option).is_empty() { <small>{hint(option)}</small> }
        </label>
      }
    </div>
  </fieldset>
}
