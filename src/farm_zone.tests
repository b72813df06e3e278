import test_tabs
import server/scenarios
import ./testing/scenes { play }
import ./testing/users { invited }

test "a manager sets the farm's time zone, and only to a real one" with scenarios, test_tabs {
  play(() => {
    (meg, _) = invited("meg", :manager)
    tab = meg.open_tab("/time-zone")
    expect tab.is_visible("The farm keeps America/Chicago time.")
    tab.type("New time zone", "sao paulo")
    tab.click("America/Sao Paulo")
    tab.click("Change time zone")
    expect tab.is_visible("The farm keeps America/Sao Paulo time.")
    expect meg.send(Server.farm_zone.set(Seen.of("America/Sao_Paulo"), "Mars/Olympus")) fails e
      and e.message == "Choose a zone from the list."
  })
}
