// A field's reports, with the latest first.
import widgets/dialog
import ../../src/reports { ShownReport }
import ./words

// `was_missed` says that the field's latest rain isn't the farm's.
pub view ReportHistory(history: List<ShownReport>, was_missed: Bool) {
  live rain = if was_missed { "its own latest rain" } else { "the latest rain" }

  <section class="history">
    <h2>"Reports"</h2>
    if history.is_empty() { <p class="empty">"Nobody has reported this field yet."</p> }
    <ReportList label="Since {@rain}" reports={history.filter(it => not it.is_before_rain)}/>
    <ReportList label="Before {@rain}" reports={history.filter(it => it.is_before_rain)}/>
  </section>
}

view ReportList(label: Str, reports: List<ShownReport>) {
  if not reports.is_empty() {
    <h3>{label}</h3>
    <ul class="list" aria-label={label}>
      for report in reports { <ReportRow report={report}/> }
    </ul>
  }
}

view ReportRow(report: ShownReport) {
  action withdraw() {
    skip if running

    is_sure = await dialog.confirm(
      "Withdraw {report.scout}'s report from {report.when}?",
      detail: "Do this only if it was a mistake. If the field has changed, report it again instead.",
      accept: "Withdraw report",
      is_destructive: true,
    )

    if is_sure { await Server.reports.withdraw(report.id) }
  }

  <li
    class.before-rain={report.is_before_rain}
    class.spoiled={report.spoiler is not none}
    class.withdrawn={report.withdrawn_by is not none}
  >
    <span class="mark {report.condition.name}">{words.condition_label(report.condition)}</span>
    <div>
      {words.byline(report.when, report.scout, report.crew)}
      if report.spoiler is some(spoiler) {
        <small>"This doesn't count, since {words.spoiler_reason(spoiler)}."</small>
      }
      if not report.note.is_blank() { <small>"“{report.note}”"</small> }
      if report.entered is some(entered) { <small>"Entered {entered}"</small> }
      if report.withdrawn_by is some(name) { <small>"Withdrawn by {name}"</small> }
    </div>
    if report.may_withdraw {
      <button
        class="ghost small"
        aria-label="Withdraw the report from {report.when}"
        on.click={withdraw()}
      >
        "Withdraw"
      </button>
    }
  </li>
}
