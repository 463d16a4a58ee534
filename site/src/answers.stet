// The family's answers, which are kept in the browser.
import storage
import widgets/toasts
import ./rules/advice { advise }
import ./rules/layers { Layer }
import ./rules/survey { Survey }
import ./rules/wall { Preset }

live saved = storage.slot("survey", Survey.blank())

pub live survey = @saved.value
pub live advice = advise(@survey)

pub fn change(make_change: fn(edit Survey)) { @saved.change(it => make_change(edit it)) }

pub action use_preset(preset: Preset) {
  restart if running

  before = @survey.wall
  if before.layers() == preset.wall().layers() { return }
  change(it => it.wall = preset.wall())
  if await toasts.show_with_button("Your layers were replaced.", "Undo") {
    change(it => it.wall = before)
  }
}

pub action remove_layer(id: u8) {
  restart if running

  (position, layer) = @saved.change(it => it.wall.remove(id)) else return
  if await toasts.show_with_button("{layer.material.label} was removed.", "Undo") {
    put_back(position, layer)
  }
}

fn put_back(position: Size, layer: Layer) {
  if @survey.wall.is_full() {
    return toasts.show("The wall has no room for another layer.")
  }

  change(it => it.wall.insert(position, layer))
}
