// The last of the questions: how much thicker the wall may get, and what will come off it first.
import ../answers
import ../parts/millimeter_field { MillimeterField }
import ../parts/refusal
import ../parts/space_slider { SpaceSlider }
import ../rules/layers { Side }
import ../rules/measurements { read_space }
import ../rules/space { Spare, max_spare_mm }
import ../rules/stripping { at_depth, finish_count }

live space = answers.survey.space

pub view SpaceStep() {
  <hgroup>
    <h2>"How much space can you spare?"</h2>
    <p>"It has to hold the insulation and all its coats of plaster, render or board."</p>
  </hgroup>
  <SpareField
    name="Space inside"
    help="Think of doors that open against the wall, radiators and the stairs."
    mm={@space.inside_mm}
    on.change={answers.change(it => it.space.inside_mm = value)}
  />
  <label>
    <input
      type="checkbox"
      role="switch"
      checked={@space.may_change_outside}
      on.change={answers.change(it => it.space.may_change_outside = checked)}
    />
    "We'd be willing, and allowed, to cover the outside"
  </label>
  if @space.may_change_outside {
    <SpareField
      name="Space outside"
      help="Measure how far the eaves and the window sills reach past the wall."
      mm={@space.outside_mm}
      on.change={answers.change(it => it.space.outside_mm = value)}
    />
  }
  <hgroup>
    <h3>"Will any old finishes come off first?"</h3>
    <p>"Measure your space from today's faces. What comes off one makes more room on that side."</p>
  </hgroup>
  for side in Side.all { <Finishes side={side}/> }
}

// The layers that could come off one face, starting with the one that shows.
view Finishes(side: Side) {
  live wall = answers.survey.wall
  live count = finish_count(@wall.layers(), side)

  fn tick(face: Side, depth: Size, is_ticked: Bool) {
    answers.change(it => it.wall.tick(face, depth, is_ticked))
  }

  <fieldset class="options finishes" data-side={side}>
    <legend>"Strip off the {side.name}"</legend>
    if @count == 0 {
      <p class="help">"There's no finish over masonry on this face."</p>
    } else {
      <div>
        for depth in 0..@count {
          layer = at_depth(@wall.layers(), side, depth)
          <label>
            <input
              type="checkbox"
              checked={depth < @wall.stripping.on(side)}
              on.change={tick(side, depth, checked)}
            />
            <span>{layer.material.label}</span>
            <small>"{layer.mm} mm"</small>
          </label>
        }
      </div>
    }
  </fieldset>
}

view SpareField(name: Str, help: Str, mm: Spare?, on.change: Spare?) {
  fn set(spare: Spare?) {
    refusal.withdraw(name)
    if spare != mm { on.change(spare) }
  }

  fn enter(typed: Str) {
    spare = read_space(typed)
    set(spare)
    if spare is none and not typed.is_blank() {
      refusal.show(
        name,
        "The {name.lower_ascii()} wasn't taken. Type a number of millimeters from 0 to {max_spare_mm}. No choice needs more.",
      )
    }
  }

  <fieldset class="options spare">
    <legend>{name}</legend>
    <p class="help">{help}</p>
    <div>
      <SpaceSlider label={name} mm={mm} on.set={set(value)}/>
      <MillimeterField label="{name}, in millimeters" mm={mm} on.enter={enter(value)}/>
    </div>
  </fieldset>
}
