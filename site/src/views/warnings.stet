// Owns up to work that couldn't be opened or kept. Each message stays until it's dismissed, or
// until it's no longer true.
import widgets/toasts
import ../state/album
import ../state/saving

pub view Warnings() {
  if saving.is_damaged {
    <Warning message="Your saved picture couldn't be opened, so this is a fresh start."/>
  }
  if saving.images.any(id => album.unreadable.has(id)) {
    <Warning message="Your saved photo couldn't be opened. Any strokes are still here."/>
  }
  if saving.is_photo_refused {
    <Warning message="There's no room in this browser, so this photo can't be kept. A reload will go back to your last saved picture."/>
  }
}

view Warning(message: Str) {
  task show {
    _ = await toasts.show_with_button(message, "OK", kind: :warning, duration: 0s)
  }
}
