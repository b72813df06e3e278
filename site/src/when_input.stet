// Asks when something happened, in the farm's time.
import ../../src/farm_zone
import ./words

// The form's `at` is none for "Just now", and the server then goes by its own clock.
pub view WhenInput(question: Str) {
  var is_earlier = false

  <fieldset>
    <legend>{question}</legend>
    <div class="row">
      <label>
        <input type="radio" checked={not @is_earlier} on.change={@is_earlier = false}/>
        "Just now"
      </label>
      <label>
        <input type="radio" checked={@is_earlier} on.change={@is_earlier = true}/>
        "Earlier"
      </label>
    </div>
    if @is_earlier { <TimeInput label="Date and time" name="at"/> }
  </fieldset>
}

pub view TimeInput(label: Str, ...input) {
  live zone = Server.farm_zone.name()

  <div>
    <label>{label} <input type="datetime-local" required .../></label>
    if @zone is some(zone) {
      <small class="muted">"In the farm's time, {words.zone_label(zone)}"</small>
    }
  </div>
}
