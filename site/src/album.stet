// Every print that has been made, kept in the browser.
import storage
import widgets/toasts
import ./rules/print { Print }

// What's known of a print's picture. One that's `unreadable` may be there all the same.
pub type Picture = being_read | found(File) | missing | unreadable

live records = storage.records<Print>("prints")

pub live newest_first = @records.all.values().sorted_by(print => (-print.number, print.id[..]))

// The latest read of the list failed, so there may be more prints than those.
pub live is_unreadable = @records.is_unavailable

// The picture is stored first, so that the album never lists a print that it can't show.
pub action keep(print: Print, picture: File) {
  queue if running

  if await Storage.set_file(picture_key(print), picture) {
    @records.set(print.id, print)
  } else {
    toasts.show(
      "This browser has no room for that print in the album. You can still save it.",
      kind: :warning,
    )
  }
}

pub action throw_away(print: Print) {
  queue if running

  @records.remove(print.id)
  _ = await Storage.set_file(picture_key(print), none)
}

pub fn picture_of(print: Print) -> Picture {
  // A picture is only called missing when the browser has looked for it and says that it is.
  claim (result is :missing) == Storage.get_file(picture_key(print)) returned :missing
  claim (result is :unreadable) == Storage.get_file(picture_key(print)) returned :failed(_)
  claim result is not :being_read

  match await Storage.get_file(picture_key(print)) {
    :found(file) => :found(file)
    :missing => :missing
    :failed(_) => :unreadable
  }
}

fn picture_key(print: Print) -> Text { "pictures/{print.id}" }
