// Boxes that are locked while they're being saved. Otherwise a busy form keeps the keys that are
// pressed, and later adds them to the end of the box, so that 3 typed over 1 makes 13. In Chromium
// it does that to a read-only box too, so these are disabled.
import browser

// Like layout.Field.
pub view LockingField(label: Str, is_saving: Bool, ...input) {
  <div><label>{label} <LockingInput is_saving={is_saving} .../></label></div>
}

pub view LockingInput(is_saving: Bool, ...input) {
  var box: HTMLInputElement? = none
  var had_focus = false

  // A disabled box loses the focus. It isn't given back if she has gone elsewhere or kept typing,
  // since the rest of her figure would be joined to the old one.
  task give_focus_back {
    restart on is_saving

    if is_saving {
      await Window.wait_for(["keydown", "pointerdown"])
      @had_focus = false
    } else if @had_focus and @box is some(box) {
      await next_draw()
      box.focus()
    }
  }

  <input
    disabled={is_saving}
    on.mount={@box = element}
    on.focus={@had_focus = true}
    on.blur={if @box?.disabled != true { @had_focus = false }}
    ...
  />
}
