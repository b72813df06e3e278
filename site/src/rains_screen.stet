// The list of rains.
import calls
import extra/data_table
import widgets/dialog
import ../../src/account
import ../../src/rain_history { LatestOnFarm }
import ../../src/rains { ShownRain }
import ./ask_first
import ./layout { Shell }
import ./rain_forms { CorrectRainDialog, RecordRainButton }
import ./words

view RainsScreen() at "/rains" in Shell {
  live rains = await Server.rains.list()
  live may_manage = await Server.account.may_manage()
  live columns = [
    data_table.column("ended_at", "Stopped", cell_class: "wrap"),
    data_table.column("details.inches", "Inches"),
    data_table.column("details.hours", "Hours"),
    data_table.actions_column("Actions", width: 176),
  ]

  live table = data_table.table(@rains, rain => rain.id, @columns, default_sort: "-ended_at")
  var corrected_id: Text? = none

  <title>"Rains"</title>
  <header>
    <hgroup>
      <h1>"Rains"</h1>
      <p>
        "Each rain starts the board over where it fell, and what was reported there before it becomes history."
      </p>
    </hgroup>
    if @may_manage {
      <RecordRainButton
        class="primary"
        farm_rain={@rains.first().map(rain => LatestOnFarm(rain.ended_at))}
      />
    }
  </header>
  <data_table.Table table={@table} label="Rains" empty="No rain has been recorded yet.">
    view cell(rain, column) {
      match column {
        "ended_at" => {
          <a href="/rains/{rain.id}">{words.capitalized(rain.when)}</a>
          if words.coverage(rain) is some(coverage) {
            " " <small class="muted coverage">{coverage}</small>
          }
        }
        "actions" => if @may_manage {
          <RainButtons rain={rain} on.correct={@corrected_id = rain.id}/>
        }
        else => "{@table.cell_text(rain, column)}"
      }
    }
  </data_table.Table>
  if @table.page_count > 1 { <data_table.Footer table={@table}/> }
  if @rains.first_where(rain => rain.id == @corrected_id) is some(rain) {
    <CorrectRainDialog rain={rain} on.close={@corrected_id = none}/>
  }
}

view RainButtons(rain: ShownRain, on.correct) {
  live decision = calls.deciding_on(rain.details)

  action delete() {
    skip if running

    _ = await ask_first.ask_and_save(
      agreed => await Server.rains.delete(rain.id, @decision.seen, agreed),
      () => await Server.rains.opened_by_deleting(rain.id),
      opened => await dialog.confirm(
        "Delete the rain that stopped {rain.when}?",
        detail: "Do this only if it never fell. {ask_first.describe(opened)}",
        accept: "Delete rain",
        is_destructive: true,
      ),
    )
  }

  <div class="row tight">
    <button class="ghost small" aria-label="Correct {rain.when}" on.click={on.correct()}>
      "Correct"
    </button>
    <button class="ghost small" aria-label="Delete {rain.when}" on.click={delete()}>
      "Delete"
    </button>
  </div>
}
