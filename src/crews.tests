import tasks
import test_tabs { BrowserTab, css }
import server/scenarios { TestClient, becomes_true, wait }
import ./testing/actions { record_rain, report, send_planter, statuses, withdraw_latest_report }
import ./testing/farms {
  creek, five_field_farm_with_crews, home, orchard, play_with_crew_out, ridge, slough,
}
import ./testing/scenes { play }
import ./testing/screens { card_text }
import ./testing/times { may }

with scenarios

fn crew(person: TestClient, position: Int) -> ShownCrew {
  copy person.send(Server.crews.list())[position]
}

test "a crew only goes to a field that's fit or probably fit, whatever the caller saw" {
  play(() => {
    (meg, sam) = five_field_farm_with_crews()
    for field_id in [creek, slough, orchard] {
      expect send_planter(meg, field_id, :fit) fails e
        and e.message.starts_with("No crew can go to")
    }

    expect send_planter(meg, ridge, :fit) fails e and e.code == "changed_elsewhere"
    expect send_planter(sam, home, :fit) fails e and e.kind is :forbidden
    send_planter(meg, ridge, :probably_fit)
    expect crew(sam, 0).posting?.trip.field == "Ridge" and crew(sam, 1).posting is none
  })
}

test "a screen from before a rain can't send a crew" {
  play(() => {
    (meg, _) = five_field_farm_with_crews()
    wait(1m)
    record_rain(meg)
    expect send_planter(meg, home, :fit) fails e
      and e.message == "No crew can go to Home, since it isn't fit or probably fit now."
  })
}

test "a crew that's sent to two fields at once goes to one" {
  play(() => {
    (meg, _) = five_field_farm_with_crews()
    planter = crew(meg, 0).id
    places: List<Destination> = [
      Destination { field_id: home, status: :fit },
      Destination { field_id: ridge, status: :probably_fit },
    ]

    replies =
      tasks.map_index(2, i => meg.post_call(Server.crews.send(Seen.of(places[i]), planter, :plant)))
    expect replies.count(reply => reply.contains("End that trip first.")) == 1
    expect meg.send(Server.crews.recent_trips()).size == 1
  })
}

test "ending a trip twice doesn't end the crew's next one" {
  play(() => {
    (meg, _) = five_field_farm_with_crews()
    send_planter(meg, home, :fit)
    ending =
      Server.crews.end_trip(meg.send(Server.crews.recent_trips())[0].id, :finished, Clock.now())
    _ = meg.send(ending)
    send_planter(meg, ridge, :probably_fit)
    expect meg.send(ending) fails e and e.message == "Someone has already ended that trip."
    expect crew(meg, 0).posting?.trip.field == "Ridge"
  })
}

test "a crew's name is its own, and it can't be removed while it's out" {
  play(() => {
    (meg, _) = five_field_farm_with_crews()
    expect meg.send(Server.crews.add("planter ")) fails e
      and e.message == "There's already a crew called Planter."
    send_planter(meg, home, :fit)
    expect meg.send(Server.crews.remove(crew(meg, 0).id)) fails e
      and e.message == "Planter is at Home. End that trip first."
  })
}

// ## Through the page

fn choose_crew(tab: BrowserTab, field: Str, crew_name: Str) {
  tab.click("Send a crew to {field}")
  tab.type(css("select[name=crew_id]"), crew_name)
  tab.type("Job", "Spraying")
}

test "a manager sends a crew from the board, and a scout sees where it is" with test_tabs {
  play(() => {
    (meg, sam) = five_field_farm_with_crews()
    office = meg.open_tab("/")
    expect office.count(css("button", text: "Send crew")) == 2
    choose_crew(office, "Ridge", "Sprayer")
    expect office.is_visible("Nobody has checked Ridge itself since the rain.")
    office.click(css("dialog button.primary"))

    truck = sam.open_tab("/")
    expect truck.texts(css(".crews li"))
      == ["Planter Free", "Sprayer Spraying at Ridge, sent today at 3:00 AM Probably fit"]
    expect card_text(truck, "Ridge").ends_with("Sprayer Report")
    expect not card_text(truck, "Home").contains("Sprayer")
      and truck.count(css(".crew-warning")) == 0

    office.click("Sprayer has finished")
    office.visit("/crews")
    office.click("Remove Sprayer")
    office.click("Remove crew")
    office.type("New crew", "Combine")
    office.click("Add crew")
    expect office.texts(css(".crews li")) == ["Planter Free Remove", "Combine Free Remove"]
    expect office.texts(css("tbody tr"))
      == ["Today at 3:00 AM Sprayer Ridge Spraying Probably fit meg Finished"]
  })
}

test "a wet report stops a crew that's about to be sent" with test_tabs {
  play(() => {
    (meg, sam) = five_field_farm_with_crews()
    office = meg.open_tab("/")
    choose_crew(office, "Ridge", "Planter")
    office.set_network(:late_request(2s))
    office.click(css("dialog button.primary"))
    report(sam, ridge, :wet)
    wait(10s)
    expect office.has_text(css("dialog"), "No crew can go to Ridge")
    expect meg.send(Server.crews.recent_trips()).is_empty()
  })
}

test "the board warns of a crew whose field is no longer fit" with test_tabs {
  play(() => {
    (meg, sam) = five_field_farm_with_crews()
    send_planter(meg, home, :fit)
    (office, has_rained) = (meg.open_tab("/"), each(true, false))
    wait(1m)
    if has_rained { record_rain(meg) } else { report(sam, home, :wet) }
    trouble = if has_rained { "is no longer known to be fit" } else { "has been reported too wet" }
    expect becomes_true(5s, () => office.is_visible("Planter is at Home, which {trouble}."))
    wait(1s)
    office.click(css(".crew-warning button"))
    expect office.count(css(".crew-warning")) == 0
    expect meg.send(Server.crews.recent_trips())[0].outcome is some(:called_back)
  })
}

test "it warns of one whose field has become probably wet, too" with test_tabs {
  play_with_crew_out((meg, sam) => {
    withdraw_latest_report(sam, slough)
    report(sam, ridge, :wet, may(26, "10:00"))
    expect statuses(sam) == [:wet, :probably_wet, :probably_wet]
    tab = meg.open_tab("/")
    expect tab.texts(css(".crew-warning p")) == ["Planter 1 is at Home, which is now probably wet."]
    expect tab.texts(css(".next-visit h2")) == ["No trip needed"]
  })
}
