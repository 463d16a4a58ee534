// Which step is showing. It's kept in the address, so that Back and a reload work.
import router

pub table Step | label: Str {
  wall         | "Wall"
  room         | "Room"
  weather      | "Weather"
  damp         | "Damp"
  space        | "Space"
  advice       | "Advice"
  surveyor     | "Surveyor"
}

pub live step = Step.from_name(router.query("step") else "") else Step.wall

pub fn Step.next(self) -> Step? { Step.all.get(Int(self) + 1) }

pub fn Step.previous(self) -> Step? { Step.all.get(Int(self) - 1) }

pub fn select(chosen: Step) {
  if chosen != @step { router.push("?step={chosen.name}") }
}

// For a button within a step, which goes away with it, and so has to hand on the focus.
pub fn go_to(chosen: Step) {
  select(chosen)
  Window.focus("content")
  Window.scroll_into_view("masthead")
}
