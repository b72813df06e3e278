// Where a manager says which time zone the farm is in.
import calls
import widgets/combobox
import ../../src/farm_zone
import ./layout { Shell }
import ./words

view ZoneScreen() at "/time-zone" in Shell {
  live zone = await Server.farm_zone.name()
  live decision = calls.deciding_on(@zone)
  var typed = ""
  live found = Server.farm_zone.search(@typed)

  <title>"Time zone"</title>
  <hgroup>
    <h1>"Time zone"</h1>
    <p>"The farm keeps {words.zone_label(@zone)} time."</p>
  </hgroup>
  <form
    class="card short-form"
    on.submit={
      await Server.farm_zone.set(@decision.seen, form)
      form.reset()
    }
  >
    <p>"This decides when a day begins, and so which reports are compared as the same day's."</p>
    <label for="zone">"New time zone"</label>
    <combobox.SearchableSelect
      id="zone"
      name="zone"
      required
      placeholder="Search by city"
      options={@found.map(names => names.map(option_for))}
      on.search={@typed = value}
    />
    <button class="primary">"Change time zone"</button>
  </form>
}

fn option_for(zone: Text) -> combobox.Option {
  combobox.Option { value: zone, label: words.zone_label(zone) }
}
