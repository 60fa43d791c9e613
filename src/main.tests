// Scenes run the real main on a simulated network, disk and clock.
import server/scenarios
import ./testing/accounts { joined, signed_in }  // so that stet eval has them
import ./testing/first_release

// Starts the server and runs a scene. The other helpers are in testing/, but only this file can
// name `main`.
pub fn play(scene: fn()) {
  settings: [Str] = [
    "ADMIN_EMAIL=chief@example.com",
    "ADMIN_PASSWORD=a-password",
    "SMTP={scenarios.mail_relay_address("smtp")}",
    "MAIL_FROM=app@example.com",
    "SITE_URL=https://app.example",
  ]

  scenarios.run(main, settings: settings, other_programs: first_release.run, scene)
}
