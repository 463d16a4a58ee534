// The family's answers, which are kept in the browser.
import storage
import widgets/toasts
import ./rules/advice { advise }
import ./rules/layers { Layer }
import ./rules/survey { Survey }
import ./rules/wall { Preset, Wall }

// Undo would erase what another tab has just saved, so its offer ends then.
live saved = storage.slot("survey", Survey.blank(), on.outside_change: offer_undo.stop())

pub live survey = @saved.value
pub live advice = advise(@survey)

// What a change took away.
type Lost = layer(position: Size, layer: Layer) | wall(Wall) | survey(Survey)

// Any later change ends the offer to undo, which would otherwise erase that too.
pub fn change(make_change: fn(edit Survey)) {
  offer_undo.stop()
  @saved.change(it => make_change(edit it))
}

pub fn replace_all(take replacement: Survey, notice: Str) {
  before = copy @survey
  if before == replacement { return }
  change(it => it = copy replacement)
  if before != Survey.blank() { offer_undo(notice, :survey(before)) }
}

pub fn use_preset(preset: Preset) {
  before = copy @survey.wall
  if before.layers() == preset.wall().layers() { return }
  change(it => it.wall = preset.wall())
  offer_undo("Your layers were replaced.", :wall(before))
}

pub fn remove_layer(id: u8) {
  (position, layer) = @saved.change(it => it.wall.remove(id)) else return
  offer_undo("{layer.material.label} was removed.", :layer(position, layer))
}

action offer_undo(notice: Text, lost: Lost) {
  restart if running

  if not await toasts.show_with_button(notice, "Undo") { return }
  @saved.change(it => match lost {
    :layer(position, layer) => it.wall.insert(position, layer)
    :wall(wall) => it.wall = copy wall
    :survey(whole) => it = copy whole
  })
}
