// The answers that the page shows, and the ways to change them. They're the family's own, which are
// saved in the browser, unless the example is showing.
import storage
import ./answers/example
import ./answers/ticks_notice
import ./answers/undo { Loss, undo_offer }
import ./rules/advice { advise }
import ./rules/survey { Survey }
import ./rules/wall { Preset }

live own = storage.slot("survey", Survey.blank(), on.outside_change: @offer.end())
live offer = undo_offer(on.undo: restore(value))

pub live survey = example.survey else @own.value
pub live advice = advise(@survey)

pub fn change(make_change: fn(edit Survey)) {
  before = copy @survey.wall
  if example.is_showing { example.change(make_change) } else { change_own(make_change) }
  ticks_notice.follow(before, @survey.wall)
}

fn change_own(make_change: fn(edit Survey)) {
  @offer.end()
  @own.change(it => make_change(edit it))
}

pub fn start_over() {
  if @survey == Survey.blank() { return }
  change_with_undo(:replacement, "Your answers were cleared.", it => it = Survey.blank())
}

pub fn use_preset(preset: Preset) {
  if @survey.wall.layers() == preset.wall().layers() { return }
  change_with_undo(:replacement, "Your layers were replaced.", it => it.wall = preset.wall())
}

pub fn remove_layer(id: u8) {
  row = @survey.wall.rows.first_where(it => it.id == id) else return
  change_with_undo(:removal, "{row.layer.material.label} was removed.", it => it.wall.remove(id))
}

// Undo is only for the family's own answers, and only if it would bring something back.
fn change_with_undo(loss: Loss, notice: Str, make_change: fn(edit Survey)) {
  way_back = @offer.way_back(loss, @own.value)
  change(make_change)
  if not example.is_showing and way_back is some(before) and before != @own.value {
    @offer.begin(loss, notice, before)
  }
}

fn restore(before: Survey) {
  undone = copy @own.value.wall
  @own.set(before)
  ticks_notice.follow(undone, before.wall)
  example.leave()
}
