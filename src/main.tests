// Scenes run the real main on a simulated network, disk and clock. ways.tests has examples.
import server/scenarios
import ./helpers/old_data
import ./helpers/users { joined }  // so that stet eval has it

// Starts the server and runs a scene. Put any settings that the server needs here, as in "LIMIT=5".
pub fn play(scene: fn()) {
  settings: [Str] = [
    "ADMIN_EMAIL=admin@example.com",
    "ADMIN_PASSWORD=a-password",
    "SMTP={scenarios.mail_relay_address("smtp")}",
    "MAIL_FROM=app@example.com",
    "SITE_URL=https://app.example",
  ]

  scenarios.run(either_release, settings: settings, scene)
}

fn either_release() -> u8 {
  if Env.get("RELEASE") != "earlier" { return main() }
  old_data.earlier_release() catch e { panic("{e}") }
  0
}
