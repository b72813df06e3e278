// The dialogs in which a manager records a rain or corrects one.
import calls { Edit }
import editing { Draft }
import icons { Icon }
import locale
import zone { LocalTime }
import widgets/dialog
import widgets/toasts
import ../../share/rainfall { assumed_hours, opens_fields_code }
import ../../src/farm_clock { When }
import ../../src/rains { Opening, RainDetails, ShownRain }
import ../../src/readiness { Status }
import ../../src/state { FieldId, Hours, Inches }
import ./layout { FormButtons, Input }
import ./server_clock
import ./when_input { TimeInput, WhenInput }
import ./words

pub view RecordRainButton(latest_rain: Moment?, ...button) {
  var is_open = false

  <button on.click={@is_open = true} ...><Icon name={icons.cloud_rain}/>"Record a rain"</button>
  if @is_open {
    <NewRainDialog latest_rain={latest_rain} on.close={@is_open = false}/>
  }
}

view NewRainDialog(latest_rain: Moment?, on.close) {
  var known_rain = latest_rain
  var first_pressed_at: Moment? = none

  // The form may be opened while it's still raining, so this goes by the first try at saving it.
  fn just_now() -> When {
    said_at = @first_pressed_at else server_clock.now()
    @first_pressed_at = said_at
    when_input.check_is_fresh(said_at, "when it stopped")
    :just_now(said_at)
  }

  action save(at: LocalTime?, hours: Hours?, inches: Inches?) {
    skip if running

    when: When = if at is some(typed) { :earlier(typed) } else { just_now() }
    announce(await Server.rains.record(@known_rain, when, hours, inches))
    await on.close()
  }

  <dialog.Dialog aria-label="New rain" on.close={on.close()}>
    <h2>"New rain"</h2>
    <p class="muted">"Checks made before it stopped will no longer count on the board."</p>
    <form on.submit={save(form)}>
      <WhenInput question="When did it stop?"/>
      <div class="pair">
        <Input label="Inches (optional)" name="inches" inputmode="decimal"/>
        <HoursInput name="hours"/>
      </div>
      <FormButtons save="Save rain" on.cancel={on.close()}/>
    </form>
  </dialog.Dialog>
}

view HoursInput(...input) {
  <div>
    <label>"Hours it fell (optional)" <input inputmode="numeric" .../></label>
    <small class="muted">"Blank counts as {assumed_hours} hours."</small>
  </div>
}

// A slip in the date would otherwise leave wet fields marked fit, with nothing to say so.
fn announce(is_latest: Bool) {
  if is_latest { return toasts.show("The rain is recorded.", kind: :success) }
  toasts.show(
    "Saved, but a later rain is already recorded, so the board hasn't started over.",
    kind: :warning,
    duration: 10s,
  )
}

pub view CorrectRainDialog(rain: ShownRain, on.close) {
  var draft = Draft.of(rain.details)

  // A report can come in while the question is open, so it may have to be asked again.
  action save(id: Text, change: Edit<RainDetails>) {
    skip if running

    var agreed = List<FieldId>()
    while not await try_correcting(id, change, agreed) {
      opened = await Server.rains.opened_by(id, change)
      if not opened.is_empty() and not await ask_to_open(opened) { return }
      agreed = opened.map(it => it.field_id)
    }

    on.close()
  }

  <dialog.Dialog aria-label="Correct this rain" on.close={on.close()}>
    <h2>"Correct this rain"</h2>
    <form edits={edit @draft} key={rain.id} on.submit={save(rain.id, form)}>
      <TimeInput label="When it stopped" value={edit @draft.at}/>
      <div class="pair">
        <Input label="Inches (optional)" value={edit @draft.inches} inputmode="decimal"/>
        <HoursInput value={edit @draft.hours}/>
      </div>
      <FormButtons save="Save rain" on.cancel={on.close()}/>
    </form>
  </dialog.Dialog>
}

// Returns false, having saved nothing, if it would open a field that isn't in `agreed`.
fn try_correcting(id: Text, change: Edit<RainDetails>, agreed: List<FieldId>) -> Bool {
  await Server.rains.correct(id, change, agreed) catch e {
    if e.code == opens_fields_code { return false }
    fail e
  }

  true
}

// This names every field, however many there are.
fn ask_to_open(opened: [Opening]) -> Bool {
  sentences = [Status.fit, :probably_fit].filter_map(status => {
    names = opened.filter(it => it.status == status).map(it => it.name)
    if names.is_empty() { return none }
    Text("{locale.list(names)} would become {words.status_label(status).lower_ascii()}.")
  })

  await dialog.confirm(
    "Open {opened.size.with_noun("field", "fields")} to crews?",
    detail: sentences.join(" "),
    accept: "Save anyway",
    is_destructive: true,
  )
}
