// The offer of Undo. It begins when a button takes away some of the family's own answers. It ends
// when it's taken or dismissed, or when those answers next change in any tab, since Undo would
// erase that change too.
import widgets/toasts
import ../rules/survey { Survey }

// A removal takes away one layer. A replacement is a common wall, or Start over.
pub type Loss = removal | replacement

data Offer { loss: Loss, before: Survey }

// `on.undo` is given the answers to restore.
pub helper undo_offer(on.undo: Survey) {
  var standing: Offer? = none

  // Returns what Undo would restore after this loss, or none if that isn't worth offering.
  pub fn way_back(loss: Loss, own: Survey) -> Survey? {
    if loss == :removal { return own }

    // A second replacement only takes away the first, so Undo goes back to before them both.
    before = if @standing is some(last) and last.loss == :replacement { last.before } else { own }
    if before == Survey.blank() { none } else { before }
  }

  // With no duration, the offer stays while the family looks at what has taken their answers'
  // place.
  pub action begin(loss: Loss, notice: Text, before: Survey) {
    restart if running

    @standing = Offer { loss, before }
    is_wanted = await toasts.show_with_button(notice, "Undo", duration: 0s)
    @standing = none
    if is_wanted { await on.undo(before) }
  }

  pub fn end() {
    begin.stop()
    @standing = none
  }
}
