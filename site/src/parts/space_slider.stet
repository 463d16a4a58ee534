// A slider for a space. The browser moves its knob as soon as a finger lands, before it knows
// whether that finger will scroll the page. So the new figure is held until the finger lifts or
// slides along.
import ../rules/space { Spare, max_spare_mm }

// A finger that has gone this far along the slider, and not half as far across it, isn't scrolling.
const slide_pixels = 24.0

type Touch = undecided(x: F64, y: F64) | scrolling

pub view SpaceSlider(label: Str, mm: Spare?, on.set: Spare) {
  var touch: Touch? = none
  var held: Spare? = none

  fn move_knob(spare: Spare) {
    match @touch {
      none => on.set(spare)
      some(:undecided(_, _)) => @held = spare
      some(:scrolling) => {}
    }
  }

  fn follow_finger(x: F64, y: F64) {
    some(:undecided(from_x, from_y)) = @touch else return
    is_sliding = (x - from_x).abs() > max(slide_pixels, 2.0 * (y - from_y).abs())
    if is_sliding { take_held() }
  }

  fn take_held() {
    @touch = none
    if @held.take() is some(spare) { on.set(spare) }
  }

  fn drop_held() {
    @touch = :scrolling
    @held = none
  }

  <input
    type="range"
    aria-label={label}
    min="0"
    max={max_spare_mm}
    aria-valuetext={mm.map(it => "{it} mm") else "Not given"}
    class.unset={mm is none}
    value={@held else (mm else 0)}
    on.input={move_knob(value)}
    on.pointerdown={
      @touch = if event.touch or event.pen {
        :undecided(event.client_x, event.client_y)
      } else {
        none
      }
    }
    on.pointermove={follow_finger(event.client_x, event.client_y)}
    on.pointerup={take_held()}
    on.pointercancel={drop_held()}
    // A finger that lands while another is scrolling gets no pointer events.
    on.touchstart={if @touch is none { @touch = :scrolling }}
    on.touchend={@touch = none}
    on.touchcancel={@touch = none}
  />
}
