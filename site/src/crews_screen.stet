// The crews, and the trips that they've been sent on.
import extra/data_table { DataTable }
import widgets/dialog
import ../../src/account
import ../../src/crews { ShownCrew, ShownTrip }
import ./crew_list { CrewList }
import ./layout { Shell }
import ./status { StatusMark }
import ./words

view CrewsScreen() at "/crews" in Shell {
  live all_crews = await Server.crews.list()
  live trips = await Server.crews.recent_trips()
  live may_manage = await Server.account.may_manage()

  <title>"Crews"</title>
  <hgroup>
    <h1>"Crews"</h1>
    <p>"A manager sends them from the board, to a field that's fit or probably fit."</p>
  </hgroup>
  if @all_crews.is_empty() { <p class="empty">"There are no crews yet."</p> }
  <CrewList all_crews={@all_crews} may_manage={@may_manage}>
    view buttons(crew) {
      if @may_manage { <RemoveButton crew={crew}/> }
    }
  </CrewList>
  if @may_manage { <NewCrewForm/> }
  <section>
    <h2>"Recent trips"</h2>
    <TripTable trips={@trips}/>
  </section>
}

view NewCrewForm() {
  <form
    class="row short-form"
    on.submit={
      await Server.crews.add(form)
      form.reset()
    }
  >
    <div>
      <input name="name" aria-label="New crew" placeholder="New crew, such as Planter 1" required/>
    </div>
    <button class="primary">"Add crew"</button>
  </form>
}

view RemoveButton(crew: ShownCrew) {
  action remove() {
    skip if running

    is_sure = await dialog.confirm(
      "Remove {crew.name}?",
      detail: "Its trips stay in the history.",
      accept: "Remove crew",
      is_destructive: true,
    )

    if is_sure { await Server.crews.remove(crew.id) }
  }

  <button class="ghost small" aria-label="Remove {crew.name}" on.click={remove()}>"Remove"</button>
}

view TripTable(trips: List<ShownTrip>) {
  live columns = [
    data_table.column("sent_at", "Sent"),
    data_table.column("crew", "Crew", filter: true),
    data_table.column("field", "Field"),
    data_table.column("job", "Job"),
    data_table.column("status_when_sent", "Field then"),
    data_table.column("sent_by", "Sent by"),
    data_table.column("outcome", "Outcome"),
  ]

  live table = data_table.table(trips, trip => trip.id, @columns, default_sort: "-sent_at")

  <DataTable table={@table} label="Recent trips" empty="No crew has been sent yet.">
    view cell(trip, column) {
      match column {
        "sent_at" => "{words.capitalized(trip.sent)}"
        "field" => <a href="/fields/{trip.field_id}">{trip.field}</a>
        "job" => "{words.job_label(trip.job)}"
        "status_when_sent" => <StatusMark status={trip.status_when_sent}/>
        "outcome" => "{words.outcome_label(trip.outcome)}"
        else => "{@table.cell_text(trip, column)}"
      }
    }
  </DataTable>
}
