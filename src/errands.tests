import tasks
import test_tabs { css }
import server/scenarios { becomes_true, wait }
import ./order
import ./state { Outcome }
import ./testing/actions { end_trip, report, statuses }
import ./testing/farms { creek, five_field_farm, home, play_with_crew_out }
import ./testing/scenes { play }
import ./testing/screens { card_text }
import ./testing/times { may }
import ./testing/users { invited }

with scenarios

test "others see that a scout is on the way, until the scout reports or cancels" with test_tabs {
  play(() => {
    (meg, sam) = five_field_farm()
    (office, truck) = (meg.open_tab("/"), sam.open_tab("/"))
    truck.click("I'll go check")
    expect truck.has_text(css(".next-visit"), "You're on the way")
    expect becomes_true(5s, () => card_text(office, "Creek").contains("sam is on the way"))
    expect not office.is_visible("I'll go check") and not office.is_visible("I'm not going")
    expect meg.send(Server.errands.cancel(creek)) fails e and e.kind is :forbidden

    if each(true, false) { truck.click("I'm not going") } else { report(sam, creek, :wet) }
    expect becomes_true(5s, () => office.count(css(".errand")) == 0)
  })
}

test "of several scouts who offer at once, one goes and the rest are told" {
  play(() => {
    _ = five_field_farm()
    scouts = ["sue", "sid", "sal"].map(name => invited(name).0)
    replies = tasks.map_index(scouts.size, i => scouts[i].post_call(Server.errands.begin(creek)))
    expect replies.count(reply => reply.contains("is already on the way to Creek.")) == 2
  })
}

test "a forgotten offer lapses after two hours" {
  play(() => {
    (meg, sam) = five_field_farm()
    sam.send(Server.errands.begin(creek))
    wait(119m)
    expect meg.send(Server.errands.begin(creek)) fails _
    wait(2m)
    expect meg.send(Server.order.field_today(creek)).card.errand is none
    meg.send(Server.errands.begin(creek))
  })
}

test "a crew's check ends a scout's errand to its field, and calling it back doesn't" {
  play_with_crew_out((meg, sam) => {
    sam.send(Server.errands.begin(home))
    outcome = each(Outcome.finished, Outcome.called_back)
    end_trip(meg, outcome)
    expect (sam.send(Server.order.field_today(home)).card.errand is none) == (outcome is :finished)
  })
}

test "a crew's check ends an errand once the wet report that spoiled it is withdrawn"
    with test_tabs {
  play_with_crew_out((meg, sam) => {
    report(sam, home, :wet, may(26, "10:00"))
    tab = sam.open_tab("/fields/{home}")
    tab.click("I'll go check")
    meg.open_tab("/").click("Planter 1 has finished")
    wait(5s)
    expect tab.has_text(css(".history"), "Planter 1 finished here")
    expect tab.is_visible("You're on the way")

    tab.click("Withdraw the report from today at 10:00 AM")
    tab.click("Withdraw report")
    expect not tab.is_visible("You're on the way") and tab.is_visible("I'll go check")
    expect statuses(sam) == [:probably_fit, :fit, :fit]
  })
}
