// A reader chooses her start and her destination faster than the server answers.
import test_tabs { BrowserTab, css }
import server/scenarios { becomes_true, wait }
import ./buildings { ShownBuilding }
import ./main { play }
import ./my_limits { door_and_step, reader }
import ./practice { practice_building }
import ./ways { answer, pick, verdicts }

with scenarios, test_tabs

const start_box = "Starting from"

fn place_id(building: ShownBuilding, name: Str) -> Text {
  building.plan.places.first_where(it => it.details.name == name)?.id else never
}

fn delay_next_answer(tab: BrowserTab) {
  tab.set_network(:late_request(2s), only: "/_calls/ways/find", optional: true)
}

fn way_on(tab: BrowserTab) -> Text { tab.texts(css(".way .stop, .way a")).join(" > ") }

fn is_only_checking(tab: BrowserTab) -> Bool {
  tab.count(css("[role=status]"), showing: "Checking") == 1
    and tab.count(css(".destinations .badge, .way, .map")) == 0
    and not tab.screen().contains("Usable")
    and not tab.screen().contains("Yes")
}

test "her start holds when she taps a destination before it's answered, or while offline" {
  play(() => {
    building = practice_building()
    gate = place_id(building, "Matatu stage gate")
    tab = reader("amina", door_and_step).open_tab("/buildings/{building.id}")
    is_offline = each(false, true)
    if is_offline { tab.set_network(:offline) } else { delay_next_answer(tab) }
    tab.type(start_box, "Matatu stage gate")
    expect tab.value(start_box) == gate and is_only_checking(tab)

    if not is_offline { delay_next_answer(tab) }
    pick(tab, "Lobby")
    wait(if is_offline { 1m } else { 1s })
    expect tab.value(start_box) == gate and is_only_checking(tab)

    tab.set_network(:ok)
    wait(15s)
    expect answer(tab)[0] == "The way to Lobby is blocked" and tab.value(start_box) == gate
    expect way_on(tab) == "Matatu stage gate > Wicket gate > Forecourt > Side ramp > Lobby"
    expect tab.texts(css(".way .fit-blocked a")) == ["Wicket gate"]
    expect not tab.screen().contains("Checking")
  })
}

test "of two starts that she chooses before any reply, the later one holds" {
  play(() => {
    building = practice_building()
    tab = reader("amina", door_and_step).open_tab("/buildings/{building.id}")
    for start in ["Matatu stage gate", "Forecourt"] {
      delay_next_answer(tab)
      tab.type(start_box, start)
    }

    delay_next_answer(tab)
    pick(tab, "Lobby")
    expect is_only_checking(tab)
    wait(5s)
    expect answer(tab)[0] == "Yes, you can get to Lobby"
    expect way_on(tab) == "Forecourt > Side ramp > Lobby"
    expect tab.value(start_box) == place_id(building, "Forecourt")
  })
}
