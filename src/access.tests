import calls { Edit, ExportCall, Seen }
import server/access_test { Customer }
import server/scenarios { anonymous, checkpoint }
import server/two_worlds
import ../share/report { Outcome, Problem, ReportNote }
import ./buildings
import ./closures
import ./helpers/requests { current, recording, removing_building, reporting, settling_all }
import ./helpers/sites { new_building, new_clinic }
import ./helpers/users {
  crutches, id_of, invited, joined, mailed_code, reader, signed_in, surveyor, wheelchair,
}
import ./main { play }
import ./my_limits
import ./passages
import ./people
import ./reports
import ./reset
import ./settling { Shown }
import ./ways

// This fails if a user can see or change what's another's, or use what's only for admins. It finds
// each export by itself. What the app is meant to share is listed here.
test "each route keeps users apart" with scenarios {
  set_time_limit(5m)
  access_test.run(play, set_up_users, [
    :shared("/_calls/account/join"),
    :shared("/_calls/reset/*"),
    :shared("/_calls/buildings/*"),
    :shared("/_calls/closures/*"),
    :shared("/_calls/measurements/*"),
    :shared("/_calls/passages/*"),
    :shared("/_calls/places/*"),
    :shared_input("/_calls/reports/add", "passage_id"),
  ])
}

// The test above lets a `:shared` route send anything. This one plays a scene twice, changing only
// a secret, and fails if any route then sends an outsider something different.
test "only admins can tell what a member's email address is" with scenarios {
  set_time_limit(5m)
  two_worlds.run(play, worlds => {
    (admin, (bo, _)) = (signed_in("admin"), invited("bo"))
    _ = worlds.secretly_either(
      owner: admin,
      outsiders: [bo, anonymous()],
      () => admin.post_call(Server.people.invite("Ann", "ann@example.com", :reader)),
      () => admin.post_call(Server.people.invite("Ann", "amy@example.com", :reader)),
    )

    _ = bo.send(Server.my_limits.save(Edit.of(none, some(crutches))))
  })
}

test "nobody else can tell that a reader has limits, not even an admin" with scenarios {
  set_time_limit(5m)
  two_worlds.run(play, worlds => {
    (amina, baraka, admin) = (joined("amina"), joined("baraka"), signed_in("admin"))
    (clinic, _) = (new_clinic(admin), joined("kip"))
    _ = worlds.secretly(owner: amina, outsiders: [copy baraka, copy admin, anonymous()], () => {
      amina.post_call(Server.my_limits.save(Edit.of(none, some(wheelchair))))
    })

    for outsider in [baraka, admin] {
      expect outsider.send(Server.ways.find(clinic.id, none, clinic.desk)) is none
      _ = outsider.send(Server.buildings.list("", none))
      _ = outsider.send(Server.my_limits.save(Edit.of(none, some(crutches))))
    }

    // The test can't make up the arguments for these three.
    removing = removing_building(new_building(admin, name: "Annex"))
    since = checkpoint()
    anonymous().send(Server.reset.send_link("kip@example.com"))
    code = mailed_code("kip", since)
    for outsider in [anonymous(), baraka, admin] {
      _ = outsider.post_call(removing)
      _ = outsider.post_call(settling_none(clinic.ramp))
      _ = outsider.post_call(Server.reset.set_password(code, "another-password"))
    }
  })
}

// The test above doesn't think of aiming these calls at her.
test "an admin can't tell that a reader has limits by acting on her account" with scenarios {
  play(() => {
    _ = (reader("amina", wheelchair), joined("baraka"))
    expect replies_about("amina") == replies_about("baraka")
  })
}

fn replies_about(name: Str) -> List<Text> {
  admin = signed_in("admin")
  id = id_of(admin, name)
  [
    Server.people.invite("Someone", "{name}@example.com", :reader),
    Server.people.withdraw(id),
    Server.people.set_role(id, :surveyor),
    Server.people.set_disabled(id, true),
    Server.people.set_disabled(id, false),
    Server.reset.send_link("{name}@example.com"),
  ]
    .map(call => admin.post_call(call))
    .map(reply => "{reply.status()} {reply.body}")
}

test "only surveyors can tell who took a measurement" with scenarios {
  set_time_limit(5m)
  two_worlds.run(play, worlds => {
    (otieno, wanjiru, amina) =
      (surveyor("otieno"), surveyor("wanjiru"), reader("amina", wheelchair))
    ramp = new_clinic(otieno).ramp
    measuring = recording(ramp, :width, none, 90)
    _ = worlds.secretly_either(
      owner: otieno,
      outsiders: [amina, anonymous()],
      () => otieno.post_call(measuring),
      () => wanjiru.post_call(measuring),
    )

    // The test can't make up the arguments for these two.
    for outsider in [amina, anonymous()] {
      _ = outsider.post_call(Server.passages.remove(Seen.of(current(ramp))))
      _ = outsider.post_call(settling_none(ramp))
    }
  })
}

test "nobody else can tell who made a report, or that she has limits, even once she's disabled"
    with scenarios {
  set_time_limit(5m)
  two_worlds.run(play, worlds => {
    (amina, baraka, chebet) =
      (reader("amina", wheelchair), joined("baraka"), reader("chebet", crutches))
    (otieno, admin) = (surveyor("otieno"), signed_in("admin"))
    ramp = new_clinic(otieno).ramp
    locked = reporting(ramp, :locked, note: "Guard has the key")
    outsiders = [anonymous(), chebet, copy otieno, copy admin]
    _ = worlds.secretly_either(
      owner: amina,
      outsiders: outsiders,
      () => amina.post_call(locked),
      () => baraka.post_call(locked),
    )

    _ = amina.send(Server.reports.mine())
    _ = admin.send(Server.people.list())
    admin.send(Server.people.set_disabled(id_of(admin, "amina"), true))

    // The test can't make up the arguments for these.
    report_id = copy otieno.send(Server.settling.list())[0].reports[0].id
    spare = current(new_clinic(admin, name: "Court").ramp)
    removing = removing_building(new_building(admin, name: "Annex"))
    for outsider in outsiders {
      _ = outsider.post_call(Server.passages.remove(Seen.of(spare)))
      _ = outsider.post_call(Server.reports.delete(ramp, report_id))
      _ = outsider.post_call(settling_none(ramp))
      _ = outsider.post_call(removing)
    }
  })
}

test "visitors and other readers aren't sent a report's note" with scenarios {
  set_time_limit(5m)
  two_worlds.run(play, worlds => {
    (amina, chebet) = (joined("amina"), reader("chebet", crutches))
    clinic = new_clinic(surveyor("otieno"))
    _ = worlds.secretly_either(
      owner: amina,
      outsiders: [anonymous(), copy chebet],
      () => amina.post_call(reporting(clinic.ramp, :locked, note: "Guard has the key")),
      () => amina.post_call(reporting(clinic.ramp, :locked)),
    )

    guide = chebet.send(Server.ways.find(clinic.id, none, clinic.desk)) else never
    expect guide.tallies.get(clinic.ramp)?.size == 1

    // The test can't make up the arguments for these two.
    for outsider in [anonymous(), chebet] {
      _ = outsider.post_call(Server.passages.remove(Seen.of(current(clinic.ramp))))
      _ = outsider.post_call(settling_none(clinic.ramp))
    }
  })
}

fn settling_none(passage_id: Text) -> ExportCall<()> {
  shown = Shown { passage_id, closure: none, report_ids: [] }
  Server.settling.settle(Seen.of(shown), :nothing_to_change, none)
}

const only_for_admins = "/_calls/people/* /_calls/practice/add /_calls/buildings/remove"

// This is called for each of two users, on one server. If the test can't make an export work, it
// prints a line to add here, and a release waits for that.
fn set_up_users(name: Str) -> Customer {
  (user, signed_out, admin) = (reader(name, wheelchair), joined("old-{name}"), signed_in("admin"))
  expect signed_out.post("/_calls/sign_out", "").status() == 204
  (leaver, leaver_id) = invited("left-{name}", :admin)
  measurer = surveyor("surveyor-{name}")
  clinic = new_clinic(measurer, name: if name == access_test.names[0] { "Clinic" } else { "Court" })
  for problem in Problem.all {
    door = clinic.add(measurer, :door, "Door")
    if problem == :open_again { measurer.send(Server.closures.close(door, "Wet paint")) }
    user.send(reporting(door, problem, note: ReportNote.of("Seen by {name}") else never))
  }

  for outcome in Outcome.all {
    user.send(reporting(clinic.ramp, if outcome == :reopened { :open_again } else { :locked }))
    measurer.send(settling_all(measurer, clinic.ramp, outcome))
  }

  admin.send(removing_building(new_building(admin, name: "Annex")))
  Customer {
    people: [user],
    staff: [copy admin, copy measurer],
    staff_only: [
      "/_calls/people/*", "/_calls/practice/add", "/_calls/buildings/remove", "/_calls/gaps/list",
      "/_calls/measurements/history", "/_calls/settling/*",
    ],
    refused: [(signed_out, "/_calls/account/profile"), (measurer, only_for_admins)],
    leavers: [(leaver, admin.new_call(Server.people.set_disabled(leaver_id, true)))],
  }
}
