// One rain, and what scouts found on each day after it.
import locale
import time
import extra/data_table
import ../../src/rain_log { LogCell }
import ./layout { Shell }
import ./words

view RainScreen(id: Text) at "/rains/{id}" in Shell {
  live log = await Server.rain_log.get(id)
  live columns =
    [data_table.column("name", "Field", cell_class: "wrap")] + @log.days.map(day_column)
  live table = data_table.table(@log.rows, row => "{row.id}", @columns, is_paged: false)

  <title>"After the rain"</title>
  <hgroup>
    <h1>"After the rain"</h1>
    <p>"It stopped {@log.rain.when}. The board compares the reports in each column."</p>
    if not @log.missed.is_empty() {
      <p class="missed">
        if words.coverage(@log.rain) is some(coverage) { "{coverage} " }
        "It missed {by_name(@log.missed)}."
      </p>
    }
    if @log.days.size > 2 { <p class="narrow-only">"Swipe the table for later days."</p> }
  </hgroup>
  <data_table.Table
    table={@table}
    label="Reports by day"
    empty="No field has been reported after this rain."
    cards={false}
    class="pin-first"
  >
    view cell(row, column) {
      if @log.days.find_where(day => "{day}" == column) is some(position) {
        if row.cells.get(position) is some(findings) { <Findings cell={findings}/> }
      } else {
        <a href="/fields/{row.id}">{row.name}</a>
      }
    }
  </data_table.Table>
}

fn by_name(take names: List<Text>) -> Text {
  locale.sort_by(edit names, name => name)
  locale.list(names)
}

fn day_column(day: time.Date) -> data_table.Column {
  data_table.column("{day}", locale.date(day, :month_and_day), has_data: false)
}

view Findings(cell: LogCell) {
  for i, condition in cell.found key i {
    if i > 0 { " → " }
    <span class="mark {condition.name}">{words.condition_label(condition)}</span>
  }
}
