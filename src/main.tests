// Scenes run the real main on a simulated network, disk and clock.
import server/scenarios
import ./helpers { enrolled, joined, open_salon }  // so that stet eval has them

// Starts the server with an owner and a mail relay, and runs a scene. stet eval only uses this as
// long as the scene is its one parameter.
pub fn play(scene: fn()) { play_with_files([], scene) }

// The same, on a disk that already has these files.
pub fn play_with_files(files: [(Str, [u8])], scene: fn()) {
  settings: [Str] = [
    "ADMIN_EMAIL=admin@example.com",
    "ADMIN_PASSWORD=a-password",
    "SMTP={scenarios.mail_relay_address("smtp")}",
    "MAIL_FROM=app@example.com",
    "SITE_URL=https://app.example",
  ]

  scenarios.run(main, settings: settings, files: files, scene)
}
