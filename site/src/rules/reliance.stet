// Whether a choice depends on an old finish that isn't ticked, and would fail if that came off.
import ./insulation { Choice }
import ./layers { Side }
import ./materials { Material }
import ./promises { passes }
import ./stripping { at_depth, finish_count }
import ./survey { Survey }
import ./trial { Failure, failure }
import ./wall { Wall }

// Returns each finish that stays on the wall and holds moisture in, once.
pub fn moisture_barriers(wall: Wall) -> List<Material> {
  kept = wall.kept()
  Material.all.filter(it => it.holds_moisture_in() and kept.any(layer => layer.material == it))
}

// Returns why the choice would fail without this finish, or none if it wouldn't.
pub fn failure_without(finish: Material, choice: Choice, survey: Survey) -> Failure? {
  claim (result is none)
    == every wall in ways_without(finish, survey.wall) { passes(choice, Survey { ..survey, wall }) }

  ways_without(finish, survey.wall)
    .filter_map(wall => failure(choice, Survey { ..survey, wall }))
    .first()
}

// The sheet asks about a finish once, so one that's on both faces may come off either, or both.
fn ways_without(finish: Material, wall: Wall) -> List<Wall> {
  ways_on_face(finish, wall, :outside).flat_map(outer => ways_on_face(finish, outer, :inside))
}

// Returns the wall as it's ticked now, and with each layer of this finish on one face ticked too.
fn ways_on_face(finish: Material, wall: Wall, side: Side) -> List<Wall> {
  claim result.has(wall)
  claim every depth in 0..finish_count(wall.layers(), side) {
    if at_depth(wall.layers(), side, depth).material == finish {
      result.has(with_tick(wall, side, depth))
    }
  }

  layers = wall.layers()
  var ways: List<Wall> = [wall]
  for depth in 0..finish_count(layers, side) {
    if at_depth(layers, side, depth).material == finish { ways.push(with_tick(wall, side, depth)) }
  }

  ways
}

fn with_tick(take wall: Wall, side: Side, depth: Size) -> Wall {
  wall.tick(side, depth, true)
  wall
}

// The harm, whichever layer the surveyor points to: the family ticks it, with no warning, and the
// choice that they were advised no longer passes.
pub proof fn no_reliance_is_overlooked(choice: Choice, survey: Survey, side: Side, depth: Size) {
  require depth < finish_count(survey.wall.layers(), side)

  spec finish = at_depth(survey.wall.layers(), side, depth).material
  claim if failure_without(finish, choice, survey) returns found and found is none {
    passes(choice, Survey { ..survey, wall: with_tick(survey.wall, side, depth) })
  }

  spec ticked = with_tick(survey.wall, side, depth)
  prove ways_on_face(finish, survey.wall, side).has(ticked)
  prove ways_without(finish, survey.wall).has(ticked)
}
