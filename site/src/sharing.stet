// Passing a letter on to someone else.
import browser { window }
import widgets/toasts

pub fn copy_link(path: Text) {
  if await Clipboard.write("{window.origin}{path}") {
    toasts.show("The link is copied.", kind: :success)
  } else {
    toasts.show("The link couldn't be copied. You can take it from the address bar.", kind: :error)
  }
}
