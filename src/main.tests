import test_tabs { css }
import server/scenarios
import ./rains
import ./testing/actions { send_planter }
import ./testing/farms { five_field_farm_with_crews, home }
import ./testing/scenes
import ./testing/users { invited }  // so that stet eval has it

// `stet eval src/main.stet` runs its lines in the scene that this file defines, and overlooks one
// that's only imported. Without this, its server would have no admin, and nobody could sign in.
fn play(scene: fn()) { scenes.play(scene) }

// A link whose address can't be built is drawn without one, and only fails when it's pressed.
test "every link on every screen has an address, and each tab leads to its own screen"
    with scenarios, test_tabs {
  set_time_limit(2m)
  play(() => {
    (meg, _) = five_field_farm_with_crews()
    send_planter(meg, home, :fit)
    rain = copy meg.send(Server.rains.list())[1]
    tab = meg.open_tab("/")
    for screen in [
      "/", "/order", "/fields", "/fields/{home}", "/rains", "/rains/{rain.id}", "/crews", "/people",
      "/time-zone", "/account", "/forgot-password", "/reset", "/nowhere",
    ] {
      tab.visit(screen)
      expect tab.texts(css("a:not([href])")) == []
    }

    tab.visit("/account")
    for label in tab.texts(css("header nav a")) {
      tab.click(css("header nav a", text: label))
      expect tab.texts(css("header nav [aria-current=page]")) == [label]
    }
  })
}
