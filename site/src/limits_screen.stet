// Where a reader says what she can manage.
import editing { Draft }
import icons { Icon }
import json
import router
import widgets/dialog
import ../../share/limits { Limits, SlopeLimit, assumed_slope }
import ../../share/measure { Measure, Tenths }
import ../../src/my_limits
import ./layout { Shell }
import ./locking { LockingInput }
import ./save_message
import ./symbols

// Figures to start from, for a reader who has never measured her own.
const typical: List<(Text, Limits)> = [
  (
    "Manual wheelchair",
    Limits { narrowest_door: 80, highest_step: 2, steepest_ramp: 8.3, avoids_stairs: true },
  ),
  (
    "Power chair or tricycle",
    Limits { narrowest_door: 90, highest_step: 4, steepest_ramp: 10, avoids_stairs: true },
  ),
  ("Crutches or a stick", Limits { narrowest_door: 70, highest_step: 17, steepest_ramp: 12.5 }),
]

// `building` is the id of one to go back to.
view LimitsScreen(building: Text? = none) at "/limits" in Shell {
  live saved = await Server.my_limits.get()

  <title>"My limits"</title>
  <header>
    <hgroup>
      <h1>"My limits"</h1>
      <p>"Say what you can manage, and every building is checked against it."</p>
    </hgroup>
  </header>
  <div class="limits">
    <LimitsForm
      saved={@saved}
      on.save={
        save_message.show("Your limits are saved.", kind: :success)
        if building is some(id) { router.push("/buildings/{id}") } else { router.push("/") }
      }
    />
    <aside class="card stack">
      <span class="emblem"><Icon name={icons.lock}/></span>
      <h2>"Only you see these"</h2>
      <p class="muted">
        "The guide never shows your limits to other readers, surveyors or admins. If you share a link, whoever opens it sees the way for their own limits."
      </p>
      if @saved is not none { <DeleteButton/> }
    </aside>
  </div>
}

view LimitsForm(saved: Limits?, on.save) {
  var draft = Draft.of(saved)

  // Phones are often shared, so what's typed here isn't kept on the device.
  <form
    class="card"
    data-never-store=""
    edits={edit @draft}
    key="limits"
    on.submit={
      save_message.clear()
      await Server.my_limits.save(form)
      on.save()
    }
  >
    <div class="stack starts" role="group" aria-labelledby="starts-label">
      <p class="muted" id="starts-label">
        "Not sure? Start from typical figures, then make them yours."
      </p>
      <div class="row">
        for (aid, limits) in typical key aid {
          <button type="button" class="small" on.click={@draft.set(limits)}>{aid}</button>
        }
      </div>
    </div>
    <LimitField
      measure={:width}
      label="Narrowest door, in cm"
      hint="Your chair or frame at its widest, with room for your hands."
      value={edit @draft.narrowest_door}
      required
    />
    <LimitField
      measure={:step}
      label="Highest step, in cm"
      hint="The tallest kerb or sill that you can go both up and down. Enter 0 if you need it level."
      value={edit @draft.highest_step}
      required
    />
    <LimitField
      measure={:slope}
      label="Steepest ramp, in % (optional)"
      hint="A limit of {Measure.slope.show(assumed_slope)} is assumed until you give your own. That's a rise of 1 in 12."
      value={edit @draft.steepest_ramp}
      form-problem={
        if @draft.steepest_ramp.value() is none { slope_problem(@draft.steepest_ramp.text()) }
      }
    />
    <label>
      <input type="checkbox" checked={edit @draft.avoids_stairs}/>
      "I can't use stairs, however low each step is"
    </label>
    <footer><button class="primary">"Save my limits"</button></footer>
  </form>
}

// Of text that isn't a Tenths, such as "83.25" or "steep", Stet only asks for one decimal place.
// That's the better advice for 8.33, so this gives none if the number is in range.
fn slope_problem(text: Str) -> Str? {
  if text.is_blank() or (text.trim().to_float() is some(slope) and is_in_range(slope)) {
    return none
  }

  out_of_range
}

// It's rounded away from 0, so that 30.01 and -0.01 are out.
fn is_in_range(slope: F64) -> Bool {
  Tenths.from_float(slope, :up) is some(rounded) and SlopeLimit.of(rounded) is not none
}

// A `where` can't name a constant as its message, so this has SlopeLimit refuse a figure, as the
// page is built.
const out_of_range = refusal_of_slope("-1")

fn refusal_of_slope(figure: Str) -> Text {
  _ = json.decode<SlopeLimit>(figure) catch e { return "{e.reason}" }
  panic("the figure is a slope limit")
}

view LimitField(measure: Measure, label: Str, hint: Str, ...input) {
  <div class="limit">
    <span class="emblem"><Icon name={symbols.of_measure(measure)}/></span>
    <div>
      <label>
        {label}
        <LockingInput
          inputmode="decimal"
          autocomplete="off"
          aria-describedby="hint-{measure.name}"
          saves={:limits}
          ...
        />
      </label>
      <small class="muted" id="hint-{measure.name}">{hint}</small>
    </div>
  </div>
}

view DeleteButton() {
  <button
    on.click={
      if await dialog.confirm("Delete your limits?", accept: "Delete", is_destructive: true) {
        await Server.my_limits.delete()
        save_message.show("Your limits have been deleted.")
      }
    }
  >
    "Delete my limits"
  </button>
}
