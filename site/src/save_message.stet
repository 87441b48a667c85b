// Says how the latest save went. Show every toast through this, so that no two disagree.
import notices
import widgets/toasts

// Only a toast that has a button can be taken away, which stopping this does. An error stays until
// then, since it may come long after the press.
pub action show(text: Text, kind: toasts.Kind = :info) {
  restart if running

  duration = if kind is :error { 0s } else { 5s }
  _ = await toasts.show_with_button(text, "OK", kind: kind, duration: duration)
}

// For when a save begins, since one that's refused at its box has no toast of its own.
pub fn clear() {
  show.stop()
  for notice in notices.all.filter(it => it.kind is :unreachable) { notice.choose(:dismiss) }
}
