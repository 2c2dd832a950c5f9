// Scenes run the real main on a simulated network, disk and clock.
import server/scenarios
import ./scenes { hired }  // so that stet eval has it

// Starts the server and runs a scene.
pub fn play(scene: fn()) {
  play_preparing(() => {}, scene)
}

// This also calls `prepare` before each start of the server.
pub fn play_preparing(prepare: concurrent fn(), scene: fn()) {
  settings: [Str] = [
    "ADMIN_EMAIL=manager@example.com",
    "ADMIN_PASSWORD=a-password",
    "SMTP={scenarios.mail_relay_address("smtp")}",
    "MAIL_FROM=app@example.com",
    "SITE_URL=https://app.example",
  ]

  scenarios.run(() => {
    prepare()
    main()
  }, settings: settings, scene)
}
