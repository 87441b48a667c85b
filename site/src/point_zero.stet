// Has a box show a saved 110 as "110", where Stet's draft would show "110.0".
//
// Only the draft's preset can rewrite that. Any later change would count as her edit, and the box
// would stop following the saved figure. So the form has to start afresh, which runs its preset,
// whenever Stet puts the ".0" back, as it does after a save or "Use theirs".
import editing { Draft }
import ../../share/measure { Amount, digits }

// For the draft's preset.
pub fn leave_out(edit draft: Draft<Amount?>, saved: Amount?) {
  if saved is some(amount) { editing.enter(edit draft, digits(amount)) }
}

// `shown` is what the box holds. Put `fresh_starts` in the form's key.
pub helper dropping_point_zero(saved: Amount?, shown: Text) {
  var typed = ""
  pub var fresh_starts = 0

  // A ".0" that she has typed herself stays.
  pub fn note_typing(text: Str) { @typed = text }

  task start_afresh {
    restart on shown

    if saved is some(amount) and shown == "{digits(amount)}.0" and shown != @typed {
      @fresh_starts += 1
    }
  }
}
