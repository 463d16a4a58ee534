// The example is kept apart, in its own tab, so that it can neither erase the family's answers nor
// pass for them.
import storage
import ../rules/survey { Survey }

live slot = storage.slot<Survey?>("example", none, area: :session)

pub live survey = @slot.value
pub live is_showing = @survey is not none

pub fn show() { @slot.set(Survey.example()) }

pub fn leave() { @slot.set(none) }

pub fn change(make_change: fn(edit Survey)) {
  @slot.change(it => if edit it is some(shown) { make_change(edit shown) })
}
