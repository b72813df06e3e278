// The dialogs in which a manager records a rain or corrects one.
import calls { Edit }
import editing { Draft }
import icons { Icon }
import zone { LocalTime }
import widgets/dialog
import widgets/toasts
import ../../share/rainfall { assumed_hours }
import ../../src/farm_clock { When }
import ../../src/rain_entry { RainDetails }
import ../../src/rain_history { LatestOnFarm }
import ../../src/rains { Recency, ShownRain }
import ../../src/state { FieldId, Hours, Inches }
import ./ask_first
import ./layout { FormButtons, Input }
import ./server_clock
import ./when_input { TimeInput, WhenInput }
import ./where_input { WhereInput }
import ../../src/farm_fields

pub view RecordRainButton(farm_rain: LatestOnFarm?, ...button) {
  var is_open = false

  <button on.click={@is_open = true} ...><Icon name={icons.cloud_rain}/>"Record a rain"</button>
  if @is_open {
    <NewRainDialog farm_rain={farm_rain} on.close={@is_open = false}/>
  }
}

view NewRainDialog(farm_rain: LatestOnFarm?, on.close) {
  live areas = Server.farm_fields.by_area()
  var known_rain = farm_rain
  var is_earlier = false
  var first_pressed_at: Moment? = none
  var missed = List<FieldId>()

  // The form may be opened while it's still raining, so "Just now" is the first try at saving it.
  // That's noted before the form is read, since a press can be turned away there.
  fn note_press() {
    if not @is_earlier and @first_pressed_at is none { @first_pressed_at = server_clock.now() }
  }

  fn when(at: LocalTime?) -> When {
    if at is some(typed) { return :earlier(typed) }
    said_at = @first_pressed_at else panic("the press was noted")
    when_input.check_is_fresh(said_at, "when it stopped")
    :just_now(said_at)
  }

  action save(at: LocalTime?, hours: Hours?, inches: Inches?) {
    skip if running

    where_input.check_is_any_ticked(@areas else [], @missed)
    is_saved = await ask_first.save_once_agreed(
      agreed => announce(
        await Server.rains.record(@known_rain, when(at), hours, inches, @missed, agreed)
      ),
      () => await Server.rains.opened_by_recording(@known_rain, when(at), hours, @missed),
    )

    if is_saved { on.close() }
  }

  <dialog.Dialog aria-label="New rain" on.close={on.close()}>
    <h2>"New rain"</h2>
    <p class="muted">
      "Where it fell, checks made before it stopped will no longer count on the board."
    </p>
    <form
      on.submit={
        note_press()
        save(form)
      }
    >
      <WhenInput question="When did it stop?" is_earlier={edit @is_earlier}/>
      <div class="pair">
        <Input label="Inches (optional)" name="inches" inputmode="decimal"/>
        <HoursInput name="hours"/>
      </div>
      <WhereInput areas={@areas else []} missed={@missed} on.change={@missed = value}/>
      <FormButtons save="Save rain" on.cancel={on.close()}/>
    </form>
  </dialog.Dialog>
}

view HoursInput(...input) {
  <div>
    <label>"Hours it fell (optional)" <input inputmode="numeric" .../></label>
    <small class="muted">"Blank counts as {assumed_hours} hours."</small>
  </div>
}

// A slip in the date would otherwise leave wet fields marked fit, with nothing to say so.
fn announce(recency: Recency) {
  outcome = match recency {
    :latest => return toasts.show("The rain is recorded.", kind: :success)
    :latest_on_some => "only fields that have had no rain since have started over"
    :earlier => "the board hasn't started over"
  }

  toasts.show(
    "Saved, but a later rain is already recorded, so {outcome}.",
    kind: :warning,
    duration: 10s,
  )
}

pub view CorrectRainDialog(rain: ShownRain, on.close) {
  live areas = Server.farm_fields.by_area()
  var draft = Draft.of(rain.details)
  live missed = @draft.missed.value() else panic("ticks always fit")

  action save(id: Text, change: Edit<RainDetails>) {
    skip if running

    if @missed != rain.details.missed { where_input.check_is_any_ticked(@areas else [], @missed) }
    is_saved = await ask_first.save_once_agreed(
      agreed => await Server.rains.correct(id, change, agreed),
      () => await Server.rains.opened_by(id, change),
    )

    if is_saved { on.close() }
  }

  <dialog.Dialog aria-label="Correct this rain" on.close={on.close()}>
    <h2>"Correct this rain"</h2>
    <form edits={edit @draft} key={rain.id} on.submit={save(rain.id, form)}>
      <TimeInput label="When it stopped" value={edit @draft.at}/>
      <div class="pair">
        <Input label="Inches (optional)" value={edit @draft.inches} inputmode="decimal"/>
        <HoursInput value={edit @draft.hours}/>
      </div>
      <WhereInput
        areas={@areas else []}
        missed={@missed}
        on.change={@draft.missed.set(value)}
        form-part={edit @draft.missed}
      />
      <FormButtons save="Save rain" on.cancel={on.close()}/>
    </form>
  </dialog.Dialog>
}
