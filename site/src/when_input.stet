// Asks when something happened, in the farm's time.
import calls
import ../../src/farm_zone
import ./server_clock
import ./words

// Refuses a "Just now" that has waited so long that it could mean either then or now.
pub fn check_is_fresh(since: Moment, question: Str) {
  if server_clock.now() - since > 15m {
    fail calls.invalid("This form has been open a while. Choose Earlier, and say {question}.")
  }
}

// The form's `at` is none for "Just now".
pub view WhenInput(question: Str, edit is_earlier: Bool) {
  <fieldset>
    <legend>{question}</legend>
    <div class="segmented">
      <button type="button" aria-pressed={not @is_earlier} on.click={@is_earlier = false}>
        "Just now"
      </button>
      <button type="button" aria-pressed={@is_earlier} on.click={@is_earlier = true}>
        "Earlier"
      </button>
    </div>
    if @is_earlier { <TimeInput label="Date and time" name="at"/> }
  </fieldset>
}

pub view TimeInput(label: Str, ...input) {
  live zone = Server.farm_zone.name()

  <div>
    <label>{label} <input type="datetime-local" required .../></label>
    if @zone is some(zone) {
      <small class="muted">"In the farm's time, {words.zone_label(zone)}"</small>
    }
  </div>
}
