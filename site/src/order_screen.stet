// Every field's place in the drying order.
import extra/data_table
import ../../src/order { Standing }
import ./layout { Shell }
import ./status { StatusMark }

view OrderScreen() at "/order" in Shell {
  live standings = await Server.order.standings()
  live columns = [
    data_table.column("name", "Field", cell_class: "wrap"),
    data_table.column("place", "Dries first → dries last", width: 400, has_data: false),
    data_table.column("sooner_count", "Dries after", width: 120),
    data_table.column("later_count", "Dries before", width: 120),
    data_table.column("status", "Today", width: 140, cell_class: "card-top"),
  ]

  live table = data_table.table(@standings, standing => "{standing.id}", @columns, is_paged: false)

  <title>"Drying order"</title>
  <hgroup>
    <h1>"Drying order"</h1>
    <p>
      "One field dries before another once it has done so after two earlier rains, and never the reverse. Each bar covers the places that a field could still have, so it shortens as the board learns."
    </p>
  </hgroup>
  if not @standings.is_empty() and @standings.all(it => it.later_count == 0) {
    <p class="alert">
      "Nothing has been learned yet. The board learns from days on which scouts find some fields fit and others too wet."
    </p>
  }
  <data_table.Table table={@table} label="Drying order" empty="There are no fields yet.">
    view cell(standing, column) {
      match column {
        "name" => <a href="/fields/{standing.id}">{standing.name}</a>
        "place" => <PlaceBar standing={standing} field_count={@standings.size}/>
        "sooner_count" => "{standing.sooner_count.with_noun("field", "fields")}"
        "later_count" => "{standing.later_count.with_noun("field", "fields")}"
        else => <StatusMark status={standing.status}/>
      }
    }
  </data_table.Table>
}

view PlaceBar(standing: Standing, field_count: Int) {
  live first = standing.sooner_count + 1
  live last = field_count - standing.later_count

  <svg
    class="place {standing.status.name}"
    viewBox="0 0 {field_count} 1"
    preserveAspectRatio="none"
    role="img"
    aria-label="Between places {@first} and {@last} of {field_count}"
  >
    <rect x="{@first - 1}" width="{@last - @first + 1}" height="1"/>
  </svg>
}
