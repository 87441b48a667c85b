// A reader chooses her start and her destination faster than the server answers.
import test_tabs { BrowserTab, css }
import server/scenarios { wait }
import ./helpers/screens { answer, offered, passages_on, pick, start_box, verdicts, way_on }
import ./helpers/sites { place_id, practice_building }
import ./helpers/users { door_and_step, reader }
import ./main { play }
import ./ways { Guide }

with scenarios, test_tabs

fn delay_next_answer(tab: BrowserTab) {
  tab.set_network(:late_request(2s), only: "/_calls/ways/find", optional: true)
}

fn marked(tab: BrowserTab) -> List<Text> { tab.texts(css("[aria-current] .name strong")) }

fn is_only_checking(tab: BrowserTab) -> Bool {
  tab.count(css("[role=status]"), showing: "Checking") == 1
    and tab.count(css(".destinations .badge, .way, .map")) == 0
    and not tab.screen().contains("Usable")
    and not tab.screen().contains("Yes")
}

test "her start holds when she taps a destination before it's answered, or while offline" {
  play(() => {
    building = practice_building()
    gate = place_id(building, "Matatu stage gate")
    tab = reader("amina", door_and_step).open_tab("/buildings/{building.id}")
    is_offline = each(false, true)
    if is_offline { tab.set_network(:offline) } else { delay_next_answer(tab) }
    tab.type(start_box, "Matatu stage gate")
    expect tab.value(start_box) == gate and is_only_checking(tab)

    if not is_offline { delay_next_answer(tab) }
    pick(tab, "Lobby")
    wait(if is_offline { 1m } else { 1s })
    expect tab.value(start_box) == gate and is_only_checking(tab)

    tab.set_network(:ok)
    wait(15s)
    expect answer(tab)[0] == "The way to Lobby is blocked" and tab.value(start_box) == gate
    expect way_on(tab) == "Matatu stage gate > Wicket gate > Forecourt > Side ramp > Lobby"
    expect tab.texts(css(".way .fit-blocked a")) == ["Wicket gate"]
    expect not tab.screen().contains("Checking")
  })
}

test "of two starts that she chooses before any reply, the later one holds" {
  play(() => {
    building = practice_building()
    tab = reader("amina", door_and_step).open_tab("/buildings/{building.id}")
    for start in ["Matatu stage gate", "Forecourt"] {
      delay_next_answer(tab)
      tab.type(start_box, start)
    }

    delay_next_answer(tab)
    pick(tab, "Lobby")
    expect is_only_checking(tab)
    wait(5s)
    expect answer(tab)[0] == "Yes, you can get to Lobby"
    expect way_on(tab) == "Forecourt > Side ramp > Lobby"
    expect tab.value(start_box) == place_id(building, "Forecourt")
  })
}

test "if only her destination changes, the earlier one stays marked until the reply" {
  play(() => {
    tab = reader("amina", door_and_step).open_tab("/buildings/{practice_building().id}")
    pick(tab, "Lobby")
    delay_next_answer(tab)
    pick(tab, "Toilets")
    wait(1s)
    expect marked(tab) == ["Lobby"] and answer(tab)[0] == "Yes, you can get to Lobby"
    expect not tab.screen().contains("Checking")
    wait(2s)
    expect marked(tab) == ["Toilets"] and answer(tab)[0] == "The way to Toilets is blocked"
  })
}

test "if she starts at her destination, it has no answer, and the entrances are offered instead" {
  play(() => {
    tab = reader("amina", door_and_step).open_tab("/buildings/{practice_building().id}")
    pick(tab, "Lobby")
    tab.type(start_box, "Lobby")
    expect answer(tab).is_empty() and not offered(tab).has("Lobby")
    expect offered(tab)[..2] == ["Main gate", "Matatu stage gate"]
    expect verdicts(tab).starts_with("Usable, Blocked")
  })
}

// Between them, these give different verdicts and different ways for `door_and_step`.
table Start | label: Str {
  best      | "The best entrance for me"
  side_gate | "Matatu stage gate"
  forecourt | "Forecourt"
  landing   | "Upper landing"
}

table Goal | label: Str {
  lobby    | "Lobby"
  counter  | "ID card counter"
  office   | "Bursary office"
}

type Move = start_at(Start) | go_to(Goal) | look_at_places
type Connection = quick | late_request | late_reply | offline

fn connect(tab: BrowserTab, connection: Connection) {
  match connection {
    :quick => tab.set_network(:ok)
    :late_request => delay_next_answer(tab)
    :late_reply => tab.set_network(:late_reply(1.5s), only: "/_calls/ways/find", optional: true)
    :offline => tab.set_network(:offline)
  }
}

// The verdicts, and the names of the passages on the way.
fn shown(tab: BrowserTab) -> (Text, Text) { (verdicts(tab), passages_on(tab)) }

fn to_show(guide: Guide) -> (Text, Text) {
  badges: List<Text> = guide.destinations.map(it => match it.fit else never {
    :usable => "Usable"
    :unknown => "Not sure"
    :blocked => "Blocked"
  })

  names = (guide.directions?.legs else []).map(leg => Text(leg.passage.details.name))
  (badges.join(", "), names.join(", "))
}

test "whatever she chooses and her connection does, she's only shown what's true of her last choice" (
  steps: [(Connection, Move, Bool); 5],
) {
  set_time_limit(3m)
  play(() => {
    (building, amina) = (practice_building(), reader("amina", door_and_step))
    tab = amina.open_tab("/buildings/{building.id}")
    var from: Text? = none, to: Text? = none
    for (connection, move, pauses) in steps {
      connect(tab, connection)
      match move {
        :start_at(start) => {
          tab.type(start_box, start.label)
          from = if start == :best { none } else { place_id(building, start.label) }
        }
        :go_to(goal) => {
          pick(tab, goal.label)
          to = place_id(building, goal.label)
        }
        :look_at_places => for name in ["Places", "Find a way"] { tab.click(name) }
      }

      if pauses { wait(1s) }
      expect tab.value(start_box) == (from else "")

      // An earlier destination may stay until the next is answered, so long as it's still marked.
      marked_id = marked(tab).first().map(it => place_id(building, it))
      guide = amina.send(Server.ways.find(building.id, from, marked_id))
      expect is_only_checking(tab) or shown(tab) == to_show(guide else never)
    }

    tab.set_network(:ok)
    wait(15s)
    expect tab.value(start_box) == (from else "") and not tab.screen().contains("Checking")
    expect shown(tab) == to_show(amina.send(Server.ways.find(building.id, from, to)) else never)
  })
}
