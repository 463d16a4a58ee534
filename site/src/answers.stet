// The family's answers, which are kept in the browser.
import storage
import widgets/toasts
import ./rules/advice { advise }
import ./rules/survey { Survey }
import ./rules/wall { Preset }

// Undo would erase what another tab has just saved, so its offer ends then.
live own = storage.slot("survey", Survey.blank(), on.outside_change: offer_undo.stop())

// The example is kept apart, so that it can neither erase the family's answers nor pass for them.
live example = storage.slot<Survey?>("example", none, area: :session)

pub live is_example = @example.value is not none
pub live survey = @example.value else @own.value
pub live advice = advise(@survey)

pub fn show_example() { @example.set(Survey.example()) }

pub fn leave_example() { @example.set(none) }

pub fn change(make_change: fn(edit Survey)) {
  if @is_example {
    @example.change(it => if edit it is some(shown) { make_change(edit shown) })
    return
  }

  // Undo would erase this change too.
  offer_undo.stop()
  @own.change(it => make_change(edit it))
}

pub fn start_over() {
  if @survey == Survey.blank() { return }
  change_with_undo("Your answers were cleared.", it => it = Survey.blank())
}

pub fn use_preset(preset: Preset) {
  if @survey.wall.layers() == preset.wall().layers() { return }
  change_with_undo("Your layers were replaced.", it => it.wall = preset.wall())
}

pub fn remove_layer(id: u8) {
  row = @survey.wall.rows.first_where(it => it.id == id) else return
  change_with_undo("{row.layer.material.label} was removed.", it => _ = it.wall.remove(id))
}

fn change_with_undo(notice: Str, make_change: fn(edit Survey)) {
  before = copy @own.value
  change(make_change)
  if @own.value != before { offer_undo(notice, before) }
}

action offer_undo(notice: Text, before: Survey) {
  restart if running

  if not await toasts.show_with_button(notice, "Undo") { return }
  @own.set(before)
  leave_example()
}
