// Scenes run the real main on a simulated network, disk and clock.
import server/scenarios { move_clock }
import ../main
import ./times { may, utc }

// Starts the server and runs a scene, from just after 3:00 AM at the farm on March 1, 2027.
pub fn play(scene: fn()) { play_on(main.main, scene) }

// The same, for a server that does something around `main`. Put any settings that it needs here, as
// in "LIMIT=5".
pub fn play_on(server: concurrent fn() -> u8, scene: fn()) {
  settings: [Str] = [
    "ADMIN_NAME=Pat",
    "ADMIN_EMAIL=admin@example.com",
    "ADMIN_PASSWORD=a-password",
    "SMTP={scenarios.mail_relay_address("smtp")}",
    "MAIL_FROM=app@example.com",
    "SITE_URL=https://app.example",
  ]

  scenarios.run(server, settings: settings, scene)
}

// Plays a scene on May 26, 2026, from this time of day at the farm.
pub fn play_in_may(scene: fn(), from: Str = "12:00") {
  play(() => {
    move_to(from)
    scene()
  })
}

// Sets the clock to this time of day at the farm, on May 26, 2026.
pub fn move_to(time_of_day: Str) { move_clock(utc(may(26, time_of_day)) + 5h - Clock.now()) }

shared type ShiftedClock { shift: Duration }

ShiftedClock is Clock {
  fn now(self) -> Moment { Clock.now() + @shift }
  fn monotonic(self) -> MonotonicTime { Clock.monotonic() }
  fn monotonic_micros(self) -> Int { Clock.monotonic_micros() }
}

// Plays a scene from 2:55 PM by the server, with every device's clock this far ahead of that. A tab
// always has the scene's own clock, so it's the server that's given another.
pub fn play_with_devices_ahead(error: Duration, scene: fn()) {
  play_on(
    () => {
      with Clock = ShiftedClock { shift: -error } { main.main() }
    },
    () => {
      move_clock(utc("2026-05-20T19:55") + error - Clock.now())
      scene()
    },
  )
}
