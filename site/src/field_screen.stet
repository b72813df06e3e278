// All that's known about one field.
import icons { Icon }
import ../../src/farm_fields
import ../../src/order
import ../../src/rains
import ../../src/reports
import ./comparisons { Comparisons }
import ./layout { Shell }
import ./report_form { ReportDialog }
import ./report_history { ReportHistory }
import ./status { StatusMark }
import ./words

view FieldScreen(id: Int) at "/fields/{id}" in Shell {
  live field = await Server.farm_fields.get(id)
  live today = await Server.order.field_today(id)
  live history = await Server.reports.history(id)
  live latest_rain = await Server.rains.latest()
  live details = @field.details
  var is_reporting = false

  <title>{@details.name}</title>
  <header>
    <hgroup>
      <h1>{@details.name}</h1>
      <p>
        {words.size_and_crop(@details)}
        if not @details.note.is_blank() { " · {@details.note}" }
      </p>
    </hgroup>
    if not @field.is_retired {
      <button class="primary" on.click={@is_reporting = true}>
        <Icon name={icons.clipboard_check}/>
        "Report a check"
      </button>
    }
  </header>
  <p class="row field-status">
    <StatusMark status={@today.card.status}/>
    <span>{status.reason(@today.card)}</span>
  </p>
  <div class="columns">
    <Comparisons name={@details.name} all={@today.comparisons}/>
    <ReportHistory history={@history}/>
  </div>
  if @is_reporting {
    <ReportDialog
      field_id={id}
      name={@details.name}
      latest_rain={@latest_rain?.ended_at}
      on.close={@is_reporting = false}
    />
  }
}
