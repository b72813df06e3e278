// Asks when something happened, in the farm's time.
import ../../src/farm_zone
import ./words

// The form's `at` is none for "Just now", and the server then goes by its own clock.
pub view WhenInput(question: Str) {
  var is_earlier = false

  <fieldset>
    <legend>{question}</legend>
    <div class="segmented">
      <button type="button" aria-pressed={not @is_earlier} on.click={@is_earlier = false}>
        "Just now"
      </button>
      <button type="button" aria-pressed={@is_earlier} on.click={@is_earlier = true}>
        "Earlier"
      </button>
    </div>
    if @is_earlier { <TimeInput label="Date and time" name="at"/> }
  </fieldset>
}

pub view TimeInput(label: Str, ...input) {
  live zone = Server.farm_zone.name()

  <div>
    <label>{label} <input type="datetime-local" required .../></label>
    if @zone is some(zone) {
      <small class="muted">"In the farm's time, {words.zone_label(zone)}"</small>
    }
  </div>
}
