// All that's known about one field.
import icons { Icon }
import widgets/dialog
import ../../src/account
import ../../src/farm_fields { ListedField }
import ../../src/order
import ../../src/reports
import ./comparisons { Comparisons }
import ./errand { ErrandControls }
import ./field_forms { EditFieldDialog }
import ./layout { Shell }
import ./report_form { ReportDialog }
import ./report_history { ReportHistory }
import ./status { MissedNote, StatusMark }
import ./words

view FieldScreen(id: Int) at "/fields/{id}" in Shell {
  live field = await Server.farm_fields.get(id)
  live today = await Server.order.field_today(id)
  live history = await Server.reports.history(id)
  live may_manage = await Server.account.may_manage()
  live details = @field.details
  var is_reporting = false

  <title>{@details.name}</title>
  <header>
    <hgroup>
      <h1>{@details.name}</h1>
      <p>
        {words.size_and_crop(@details)}
        if @details.area is some(area) { " · {area}" }
        if not @details.note.is_blank() { " · {@details.note}" }
      </p>
    </hgroup>
    <div class="row tight">
      if @may_manage { <ManageButtons field={@field}/> }
      if not @field.is_retired {
        <ErrandControls field_id={id} errand={@today.card.errand}/>
        <button class="primary" on.click={@is_reporting = true}>
          <Icon name={icons.clipboard_check}/>
          "Report a check"
        </button>
      }
    </div>
  </header>
  if @field.is_retired {
    <p class="alert">"This field is retired, so it's off the board and its reports don't count."</p>
  } else {
    <p class="row field-status">
      <StatusMark status={@today.card.status}/>
      reason = status.reason(@today.card)
      <span>
        if reason.is_empty() {
          "No check since the latest rain says anything about it."
        } else {
          "{reason}"
        }
      </span>
    </p>
    <MissedNote card={@today.card}/>
  }
  <div class="columns">
    if not @field.is_retired {
      <Comparisons name={@details.name} all={@today.comparisons}/>
    }
    <ReportHistory history={@history} was_missed={@today.card.missed_note is not none}/>
  </div>
  if @is_reporting {
    <ReportDialog
      field_id={id}
      name={@details.name}
      own_rain={@today.card.own_rain}
      on.close={@is_reporting = false}
    />
  }
}

view ManageButtons(field: ListedField) {
  var is_editing = false

  action retire() {
    skip if running

    is_sure = await dialog.confirm(
      "Retire {field.details.name}?",
      detail: "It leaves the board. Its reports are kept, and you can bring it back.",
      accept: "Retire field",
    )

    if is_sure { await Server.farm_fields.set_retired(field.id, true) }
  }

  <button class="ghost" on.click={@is_editing = true}>"Edit"</button>
  if field.is_retired {
    <button on.click={await Server.farm_fields.set_retired(field.id, false)}>"Bring back"</button>
  } else {
    <button class="ghost" on.click={retire()}>"Retire"</button>
  }
  if @is_editing {
    <EditFieldDialog id={field.id} details={field.details} on.close={@is_editing = false}/>
  }
}
