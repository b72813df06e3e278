import test_tabs { css }
import server/scenarios { kill, start, wait }
import ./testing/actions { add_field, record_rain, report }
import ./testing/farms { one_field_farm, play_with_crew_out, ridge }
import ./testing/scenes { play }
import ./testing/times { may, when }
import ./testing/users { invited }

with scenarios

test "reports are listed by when the check was made, on its side of the rain" with test_tabs {
  play(() => {
    tab = one_field_farm().1.open_tab("/fields/1")
    expect tab.is_visible("Nobody has reported this field yet.")
    tab.click("Report a check")
    tab.click("Too wet")
    tab.type("Note (optional)", "Ruts")
    tab.click("Save report")

    for at in ["2027-02-27T18:00", "2027-02-27T18:01"] {
      tab.click("Report a check")
      tab.click("Fit for machinery")
      tab.click("Earlier")
      tab.type("Date and time", at)
      tab.click("Save report")
    }

    expect tab.count(css(".toast"), showing: "That check was before the latest rain") == 1
    expect tab.texts(css("[aria-label='Since the latest rain'] li")) == [
      "Too wet Today at 3:00 AM, by sam “Ruts” Withdraw",
      "Fit Feb 27 at 6:01 PM, by sam Entered today at 3:00 AM Withdraw",
    ]

    expect tab.texts(css("[aria-label='Before the latest rain'] li"))
      == ["Fit Feb 27 at 6:00 PM, by sam Entered today at 3:00 AM Withdraw"]
  })
}

test "a report says when it was entered, if that's an hour or more after its check" with test_tabs {
  play_with_crew_out((_, sam) => {
    for at in ["10:00", "10:01"] { report(sam, ridge, :fit, may(26, at)) }
    expect sam.open_tab("/fields/{ridge}").texts(css("[aria-label='Since the latest rain'] li"))
      == [
        "Fit Today at 10:01 AM, by sam Withdraw",
        "Fit Today at 10:00 AM, by sam Entered today at 11:00 AM Withdraw",
      ]
  })
}

test "a report is saved once whatever the network does, and outlasts a restart" with test_tabs {
  play(() => {
    (_, sam) = one_field_farm()
    tab = sam.open_tab("/fields/1")
    tab.click("Report a check")
    tab.click("Too wet")
    tab.set_network(each(:lost_request(1), :lost_reply(1), :repeat(5s)))
    tab.click("Save report")
    wait(45s)
    kill()
    start([])
    expect sam.send(Server.reports.history(1)).size == 1
  })
}

test "a report needs a real field, and a time that has come" {
  play(() => {
    (_, sam) = one_field_farm()
    expect report(sam, 2, :fit) fails e and e.message == "There's no such field."
    expect report(sam, 1, :fit, "2027-03-01T03:05") fails e and e.message.contains("in the future")
  })
}

test "a report is withdrawn by its scout or a manager, and stays in the history" with test_tabs {
  play(() => {
    ((meg, sam), (sue, _)) = (one_field_farm(), invited("sue"))
    report(sam, 1, :fit)
    seen = copy sue.send(Server.reports.history(1))[0]
    expect not seen.may_withdraw
    expect sue.send(Server.reports.withdraw(seen.id)) fails e
      and e.message == "Only its scout or a manager can withdraw a report."

    (name, person) = each(("sam", 0), ("meg", 1))
    tab = [copy sam, copy meg][person].open_tab("/fields/1")
    tab.click("Withdraw the report from today at 3:00 AM")
    tab.click("Withdraw report")
    sam.send(Server.reports.withdraw(seen.id))
    tab.reload()
    expect tab.texts(css(".history li")) == ["Fit Today at 3:00 AM, by sam Withdrawn by {name}"]
  })
}

test "on the night that the clocks go back, a check that may have preceded the rain does" {
  play(() => {
    (meg, _) = invited("meg", :manager)
    field_id = add_field(meg, "Sandhill")
    record_rain(meg, "2026-11-01T01:15")
    expect meg.send(Server.reports.add(field_id, none, :fit, when("2026-11-01T01:45")))
      is :before_rain
  })
}
