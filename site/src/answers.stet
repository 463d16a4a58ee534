// The family's answers, which are kept in the browser.
import storage
import widgets/toasts
import ./rules/advice { advise }
import ./rules/survey { Survey }
import ./rules/wall { Preset }

// Undo would erase what another tab has just saved, so its offer ends then.
live own = storage.slot("survey", Survey.blank(), on.outside_change: end_offer())

// The example is kept apart, so that it can neither erase the family's answers nor pass for them.
live example = storage.slot<Survey?>("example", none, area: :session)

pub live is_example = @example.value is not none
pub live survey = @example.value else @own.value
pub live advice = advise(@survey)

// What the family had entered, while Undo is on offer for a button that replaced it.
var replaced: Survey? = none

pub fn show_example() { @example.set(Survey.example()) }

pub fn leave_example() { @example.set(none) }

pub fn change(make_change: fn(edit Survey)) {
  before = copy @survey.wall
  if @is_example {
    @example.change(it => if edit it is some(shown) { make_change(edit shown) })
  } else {
    // Undo would erase this change too.
    end_offer()
    @own.change(it => make_change(edit it))
  }

  if @survey.wall.has_ticks() {
    tell_of_cleared_ticks.stop()
  } else if before.has_ticks() and before.rows != @survey.wall.rows {
    tell_of_cleared_ticks()
  }
}

action tell_of_cleared_ticks() {
  restart if running

  notice = "The layers changed, so your ticks for what to strip were cleared. You can tick them again under Space."
  _ = await toasts.show_with_button(notice, "OK", kind: :warning, duration: 30s)
}

pub fn start_over() {
  if @survey == Survey.blank() { return }
  replace_answers("Your answers were cleared.", it => it = Survey.blank())
}

pub fn use_preset(preset: Preset) {
  if @survey.wall.layers() == preset.wall().layers() { return }
  replace_answers("Your layers were replaced.", it => it.wall = preset.wall())
}

pub fn remove_layer(id: u8) {
  row = @survey.wall.rows.first_where(it => it.id == id) else return
  before = copy @own.value
  change(it => it.wall.remove(id))
  if @own.value != before {
    offer_undo("{row.layer.material.label} was removed.", before)
  }
}

// A second replacement only takes away the first, so Undo goes back to before them both.
fn replace_answers(notice: Str, make_change: fn(edit Survey)) {
  before = copy (@replaced else @own.value)
  change(make_change)
  if @is_example or before == @own.value or before == Survey.blank() { return }
  @replaced = copy before
  offer_undo(notice, before)
}

// With no duration, the offer stays while the family looks at what has taken their answers' place.
action offer_undo(notice: Text, before: Survey) {
  restart if running

  is_wanted = await toasts.show_with_button(notice, "Undo", duration: 0s)
  @replaced = none
  if not is_wanted { return }
  @own.set(before)
  if before.wall.has_ticks() { tell_of_cleared_ticks.stop() }
  leave_example()
}

fn end_offer() {
  offer_undo.stop()
  @replaced = none
}
