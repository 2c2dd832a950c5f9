// Scenes run the real main on a simulated network, disk and clock.
import server/scenarios
import ./scenes { hired }  // so that stet eval has it

const addresses: List<Text> = ["MAIL_FROM=app@example.com", "SITE_URL=https://app.example"]

// Starts the server and runs a scene.
pub fn play(scene: fn()) {
  play_with(addresses, () => {}, scene)
}

// This also calls `prepare` before each start of the server.
pub fn play_preparing(prepare: concurrent fn(), scene: fn()) {
  play_with(addresses, prepare, scene)
}

// Here the server has a mail relay, but no sender's address or site address.
pub fn play_without_addresses(scene: fn()) {
  play_with([], () => {}, scene)
}

fn play_with(more_settings: [Text], prepare: concurrent fn(), scene: fn()) {
  basics: List<Text> = [
    "ADMIN_EMAIL=manager@example.com",
    "ADMIN_PASSWORD=a-password",
    "SMTP={scenarios.mail_relay_address("smtp")}",
  ]

  settings = basics + more_settings
  scenarios.run(
    () => {
      prepare()
      main()
    },
    settings: settings.map(it => it[..]),
    scene,
  )
}
