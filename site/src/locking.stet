// Boxes that are locked while they're being saved. Otherwise a busy form keeps the keys that are
// pressed, and later adds them to the end of the box, so that 3 typed over 1 makes 13. In Chromium
// it does that to a read-only box too, so these are disabled.
import browser
import ../../share/measure { Measure }
import ../../src/buildings
import ../../src/closures
import ../../src/measurements
import ../../src/my_limits
import ../../src/passages
import ../../src/places
import ../../src/reports
import ../../src/settling
import ./layout { Labelled }

// What a box's form saves. Each box has to name it, since a Stet view can't pass a value down to
// its children unseen, and a disabled fieldset would lock the form's selects and buttons too.
pub type Save =
  | limits
  | building
  | place
  | new_passage
  | passage
  | figure(Measure)
  | closure
  | report
  | settlement

fn Save.is_on_its_way(self) -> Bool {
  waiting_count = match self {
    :limits => Server.my_limits.save.pending.size
    :building => Server.buildings.add.pending.size + Server.buildings.update.pending.size
    :place => Server.places.add.pending.size + Server.places.update.pending.size
    :new_passage => Server.passages.add.pending.size
    :passage => Server.passages.update.pending.size
    :figure(measure) => Server.measurements.record.pending.count(it => it.args.measure == measure)
    :closure => Server.closures.close.pending.size
    :report => Server.reports.add.pending.size
    :settlement => Server.settling.settle.pending.size
  }

  waiting_count > 0
}

pub view LockingField(label: Str, saves: Save, ...input) {
  <Labelled label={label}><LockingInput saves={saves} .../></Labelled>
}

// The note on a building or a passage.
pub view GoodToKnow(saves: Save, ...textarea) {
  <label>"Good to know" <LockingTextArea saves={saves} .../></label>
}

// Enter doesn't save from one of these, so it isn't given the focus back.
pub view LockingTextArea(saves: Save, ...textarea) {
  <textarea disabled={saves.is_on_its_way()} ...></textarea>
}

// `is_held` locks it for some other reason too.
pub view LockingInput(saves: Save, is_held: Bool = false, ...input) {
  live is_locked = is_held or saves.is_on_its_way()
  var box: HTMLInputElement? = none
  var had_focus = false

  // A disabled box loses the focus. It isn't given back if she has gone elsewhere or kept typing,
  // since the rest of her figure would be joined to the old one.
  task give_focus_back {
    restart on @is_locked

    if @is_locked {
      await Window.wait_for(["keydown", "pointerdown"])
      @had_focus = false
    } else if @had_focus and @box is some(box) {
      await next_draw()
      box.focus()
    }
  }

  <input
    disabled={@is_locked}
    on.mount={@box = element}
    on.focus={@had_focus = true}
    on.blur={if @box?.disabled != true { @had_focus = false }}
    ...
  />
}
