// Scenes run the real main on a simulated network, disk and clock.
import server/scenarios
import ./lab { invited }  // so that stet eval has it

// Starts the server and runs a scene, in a lab that has only its head conservator.
pub fn play(scene: fn()) {
  settings: [Str] = [
    "ADMIN_EMAIL=head@example.com",
    "ADMIN_PASSWORD=a-password",
    "SMTP={scenarios.mail_relay_address("smtp")}",
    "MAIL_FROM=app@example.com",
    "SITE_URL=https://app.example",
  ]

  scenarios.run(main, settings: settings, scene)
}
