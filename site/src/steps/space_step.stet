// The last of the questions: how much thicker the wall may get.
import ../answers
import ../rules/insulation { Spare, max_spare_mm }

live space = answers.survey.space

pub view SpaceStep() {
  <hgroup>
    <h2>"How much space can you spare?"</h2>
    <p>"It has to hold the insulation and all its coats of plaster, render or board."</p>
  </hgroup>
  <SpareField
    name="Space inside"
    help="Think of doors that open against the wall, radiators and the stairs."
    mm={@space.inside_mm}
    on.change={answers.change(it => it.space.inside_mm = value)}
  />
  <label>
    <input
      type="checkbox"
      role="switch"
      checked={@space.may_change_outside}
      on.change={answers.change(it => it.space.may_change_outside = checked)}
    />
    "We'd be willing, and allowed, to cover the outside"
  </label>
  if @space.may_change_outside {
    <SpareField
      name="Space outside"
      help="Measure how far the eaves and the window sills reach past the wall."
      mm={@space.outside_mm}
      on.change={answers.change(it => it.space.outside_mm = value)}
    />
  }
}

view SpareField(name: Str, help: Str, mm: Spare?, on.change: Spare?) {
  <fieldset class="options spare">
    <legend>{name}</legend>
    <p class="help">{help}</p>
    <div>
      <input
        type="range"
        aria-label={name}
        min="0"
        max={max_spare_mm}
        aria-valuetext={mm.map(it => "{it} mm") else "Not given"}
        class.unset={mm is none}
        value={mm else 0}
        on.input={on.change(value)}
      />
      <span class="input">
        <input
          inputmode="numeric"
          aria-label="{name}, in millimeters"
          value={mm}
          on.change={on.change(value)}
        />
        <span>"mm"</span>
      </span>
    </div>
  </fieldset>
}
