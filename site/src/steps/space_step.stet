// The last of the questions: how much thicker the wall may get.
import ../answers
import ../parts/refusal
import ../rules/insulation { Spare, max_spare_mm }
import ../rules/measurements { read_space }

live space = answers.survey.space

pub view SpaceStep() {
  <hgroup>
    <h2>"How much space can you spare?"</h2>
    <p>"It has to hold the insulation and all its coats of plaster, render or board."</p>
  </hgroup>
  <SpareField
    name="Space inside"
    help="Think of doors that open against the wall, radiators and the stairs."
    mm={@space.inside_mm}
    on.change={answers.change(it => it.space.inside_mm = value)}
  />
  <label>
    <input
      type="checkbox"
      role="switch"
      checked={@space.may_change_outside}
      on.change={answers.change(it => it.space.may_change_outside = checked)}
    />
    "We'd be willing, and allowed, to cover the outside"
  </label>
  if @space.may_change_outside {
    <SpareField
      name="Space outside"
      help="Measure how far the eaves and the window sills reach past the wall."
      mm={@space.outside_mm}
      on.change={answers.change(it => it.space.outside_mm = value)}
    />
  }
}

view SpareField(name: Str, help: Str, mm: Spare?, on.change: Spare?) {
  fn set(spare: Spare?) {
    refusal.withdraw(name)
    if spare != mm { on.change(spare) }
  }

  fn enter(typed: Str) {
    spare = read_space(typed)
    set(spare)
    if spare is none and not typed.is_blank() {
      refusal.show(
        name,
        "The {name.lower_ascii()} wasn't taken. Type a number of millimeters from 0 to {max_spare_mm}. No choice needs more.",
      )
    }
  }

  <fieldset class="options spare">
    <legend>{name}</legend>
    <p class="help">{help}</p>
    <div>
      <input
        type="range"
        aria-label={name}
        min="0"
        max={max_spare_mm}
        aria-valuetext={mm.map(it => "{it} mm") else "Not given"}
        class.unset={mm is none}
        value={mm else 0}
        on.input={set(value)}
      />
      <span class="input">
        <input
          inputmode="decimal"
          aria-label="{name}, in millimeters"
          value={mm.map(it => "{it}") else ""}
          on.change={enter(value)}
        />
        <span>"mm"</span>
      </span>
    </div>
  </fieldset>
}
