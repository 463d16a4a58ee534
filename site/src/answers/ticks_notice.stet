// The notice that a change to the layers has cleared the ticks. It begins with that change. It ends
// when the wall has ticks again, when it's dismissed, or after half a minute.
import widgets/toasts
import ../rules/wall { Wall }

// For each change to the answers, with the wall on either side of it.
pub fn follow(before: Wall, after: Wall) {
  if after.has_ticks() {
    show.stop()
  } else if before.has_ticks() and before.rows != after.rows {
    show()
  }
}

action show() {
  restart if running

  notice = "The layers changed, so your ticks for what to strip were cleared. You can tick them again under Space."
  _ = await toasts.show_with_button(notice, "OK", kind: :warning, duration: 30s)
}
