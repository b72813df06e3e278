// Scenes run the real main on a simulated network, disk and clock.
import test_tabs { css }
import server/scenarios
import ./account { joined }  // so that stet eval has it
import ./board { home }
import ./crews { farm_with_crews, send_planter }
import ./rains

// Starts the server and runs a scene.
pub fn play(scene: fn()) { play_on(main, scene) }

// The same, for a server that does something around `main`. Put any settings that it needs here, as
// in "LIMIT=5".
pub fn play_on(server: concurrent fn() -> u8, scene: fn()) {
  settings: [Str] = [
    "ADMIN_NAME=Pat",
    "ADMIN_EMAIL=admin@example.com",
    "ADMIN_PASSWORD=a-password",
    "SMTP={scenarios.mail_relay_address("smtp")}",
    "MAIL_FROM=app@example.com",
    "SITE_URL=https://app.example",
  ]

  scenarios.run(server, settings: settings, scene)
}

// A link whose address can't be built is drawn without one, and only fails when it's pressed.
test "every link on every screen has an address, and each tab leads to its own screen"
    with scenarios, test_tabs {
  set_time_limit(2m)
  play(() => {
    (meg, _) = farm_with_crews()
    send_planter(meg, home, :fit)
    rain = copy meg.send(Server.rains.list())[1]
    tab = meg.open_tab("/")
    for screen in [
      "/", "/order", "/fields", "/fields/{home}", "/rains", "/rains/{rain.id}", "/crews", "/people",
      "/time-zone", "/account", "/forgot-password", "/reset", "/nowhere",
    ] {
      tab.visit(screen)
      expect tab.texts(css("a:not([href])")) == []
    }

    tab.visit("/account")
    for label in tab.texts(css("header nav a")) {
      tab.click(css("header nav a", text: label))
      expect tab.texts(css("header nav [aria-current=page]")) == [label]
    }
  })
}
