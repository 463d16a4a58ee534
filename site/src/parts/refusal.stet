// Tells the family that what they typed wasn't taken. It's a notice, and not a line under the
// field, so that it's still seen when they leave the field by pressing Next.
import widgets/toasts

var refused_field = ""

pub action show(field: Text, sentence: Text) {
  restart if running

  @refused_field = field
  _ = await toasts.show_with_button(sentence, "OK", kind: :error, duration: 30s)
}

// For when the field has been put right.
pub fn withdraw(field: Str) {
  if field == @refused_field { show.stop() }
}
