// Scenes in which the answer to a form arrives after that form was cancelled.
import test_tabs { BrowserTab, css }
import server/scenarios { wait }
import ./crews
import ./rains
import ./reports
import ./testing/actions { report, statuses }
import ./testing/farms { home, play_with_crew_out, ridge, slough }
import ./testing/screens { question }
import ./testing/times { may }

with scenarios, test_tabs

// The save reaches the server, but the signal goes before its reply, and the person gives up.
fn save_unanswered(tab: BrowserTab, button: Str) {
  tab.set_network(:lost_reply(1))
  tab.click(button)
  tab.set_network(:offline)
  wait(1m)
  tab.click(css("dialog footer [type=button]"))  // Cancel, or Done
  wait(5m)
}

fn regain_signal(tab: BrowserTab) {
  tab.set_network(:ok)
  wait(1m)
}

test "a late answer to one report leaves the next field's form open" {
  set_time_limit(2m)
  play_with_crew_out((_, sam) => {
    tab = sam.open_tab("/")
    tab.click("Report Ridge")
    tab.click("Fit for machinery")
    save_unanswered(tab, "Save report")
    tab.click("Report Home")
    tab.click(css("dialog label", text: "Too wet"))
    regain_signal(tab)
    expect tab.is_visible("How is Home?") and tab.is_checked(css("dialog [value=wet]"))
    tab.click("Save report")
    expect not tab.is_visible("How is Home?") and statuses(sam) == [:fit, :wet, :fit]
    expect [ridge, home].map(id => sam.send(Server.reports.history(id)).size) == [3, 5]
  })
}

test "a late answer to one rain leaves the next rain's form open" {
  set_time_limit(2m)
  play_with_crew_out((meg, _) => {
    tab = meg.open_tab(each("/", "/rains"))
    tab.click("Record a rain")
    save_unanswered(tab, "Save rain")
    tab.click("Record a rain")
    tab.type("Inches (optional)", "0.4")
    regain_signal(tab)
    expect tab.is_visible("New rain") and tab.value("Inches (optional)") == "0.4"
    expect meg.send(Server.rains.list()).size == 4
  })
}

type Kind = report | new_rain | correction | new_field | field_edit | crew

// Every dialog that saves something, by the button that opens it.
table Opener    | screen: Str | button: Str                 | kind: Kind {
  report_ridge  | "/"         | "Report Ridge"              | :report
  report_home   | "/"         | "Report Home"               | :report
  board_rain    | "/"         | "Record a rain"             | :new_rain
  send          | "/"         | "Send a crew to Ridge"      | :crew
  own_report    | "/fields/2" | "Report a check"            | :report
  own_edit      | "/fields/2" | "Edit"                      | :field_edit
  add           | "/fields"   | "Add fields"                | :new_field
  edit_ridge    | "/fields"   | "Edit Ridge"                | :field_edit
  edit_home     | "/fields"   | "Edit Home"                 | :field_edit
  list_rain     | "/rains"    | "Record a rain"             | :new_rain
  correct_last  | "/rains"    | "Correct May 20 at 6:00 PM" | :correction
  correct_first | "/rains"    | "Correct May 1 at 6:00 PM"  | :correction
}

// Fills a form in so that the server will save it, or refuse it. Returns its button.
fn fill_in(tab: BrowserTab, kind: Kind, is_refused: Bool) -> Text {
  if is_refused and kind is :report | :new_rain {
    tab.click("Earlier")
    tab.type("Date and time", may(27))
  }

  match kind {
    :report => tab.click("Fit for machinery")
    :new_rain => {}
    :correction => if is_refused {
      tab.type("When it stopped", may(27))
    } else {
      tab.type("Hours it fell (optional)", "2")
    }
    :new_field | :field_edit => {
      tab.type("Name", if is_refused { "Slough" } else { "Knob" })
      tab.type("Acres", "40")
    }
    :crew => {
      tab.type("Crew", if is_refused { "Planter 1 (at Home)" } else { "Sprayer" })
      tab.type("Job", "Spraying")
    }
  }

  copy tab.texts(css("dialog .primary"))[0]
}

table entry(kind: Kind) -> (Str, Str) {
  :report                   => ("Note (optional)", "Ruts")
  :new_rain or :correction  => ("Inches (optional)", "0.4")
  :new_field or :field_edit => ("Notes", "Ruts")
  :crew                     => ("Job", "till")
}

// Opens a form and types in it, and then lets an earlier form's answer arrive.
fn expect_is_left_alone(tab: BrowserTab, opener: Opener) {
  (label, typed) = entry(opener.kind)
  tab.click(opener.button)
  tab.type(label, typed)
  regain_signal(tab)
  expect tab.count(css("dialog")) == 1 and question(tab) == []
  expect tab.value(label) == typed and tab.is_focused(label)
  expect tab.texts(css("dialog :is(.field-error, .form-error)")) == []
}

test "no form's late answer closes or alters one that was opened after it" (
  first: Opener,
  pick: u8,
  is_refused: Bool,
) {
  set_time_limit(5m)
  others = Opener.all.filter(it => it.screen == first.screen)
  play_with_crew_out((meg, _) => {
    meg.send(Server.crews.add("Sprayer"))
    tab = meg.open_tab(first.screen)
    tab.click(first.button)
    save_unanswered(tab, fill_in(tab, first.kind, is_refused))
    expect_is_left_alone(tab, others[Int(pick) % others.size])
  })
}

// Either rain would bring back a pair that a reversal on May 20 undid, and so open Home.
test "nor does it cover that one with a question about a rain that was cancelled" {
  set_time_limit(2m)
  play_with_crew_out((meg, sam) => {
    report(sam, slough, :fit, may(20, "05:00"))
    report(sam, home, :wet, may(20, "05:30"))
    tab = meg.open_tab("/rains")
    is_correction = each(true, false)
    if is_correction {
      tab.click("Correct May 20 at 6:00 PM")
      tab.type("Hours it fell (optional)", "13")
    } else {
      tab.click("Record a rain")
      tab.click("Earlier")
      tab.type("Date and time", may(20, "06:00"))
    }

    query = if is_correction { "opened_by" } else { "opened_by_recording" }
    tab.set_network(:lost_reply(2), only: "/_calls/rains/{query}")
    tab.click("Save rain")
    tab.press("escape")
    expect_is_left_alone(tab, each(Opener.list_rain, Opener.correct_first))
    expect tab.has_text(css("#notices"), "before you could answer “Open 1 field to crews?”")
    expect statuses(sam) == [:probably_fit, :unknown, :fit]
  })
}
