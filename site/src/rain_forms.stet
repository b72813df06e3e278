// The dialogs in which a manager records a rain or corrects one.
import editing { Draft }
import icons { Icon }
import zone { LocalTime }
import widgets/dialog
import widgets/toasts
import ../../src/farm_clock { When }
import ../../src/rains { ShownRain }
import ../../src/state { Hours, Inches }
import ./layout { FormButtons, Input }
import ./server_clock
import ./when_input { TimeInput, WhenInput }

pub view RecordRainButton(latest_rain: Moment?, ...button) {
  var is_open = false

  <button on.click={@is_open = true} ...><Icon name={icons.cloud_rain}/>"Record a rain"</button>
  if @is_open {
    <NewRainDialog latest_rain={latest_rain} on.close={@is_open = false}/>
  }
}

view NewRainDialog(latest_rain: Moment?, on.close) {
  var known_rain = latest_rain
  var first_pressed_at: Moment? = none

  // The form may be opened while it's still raining, so this goes by the first try at saving it.
  fn just_now() -> When {
    said_at = @first_pressed_at else server_clock.now()
    @first_pressed_at = said_at
    when_input.check_is_fresh(said_at, "when it stopped")
    :just_now(said_at)
  }

  action save(at: LocalTime?, hours: Hours?, inches: Inches?) {
    skip if running

    when: When = if at is some(typed) { :earlier(typed) } else { just_now() }
    announce(await Server.rains.record(@known_rain, when, hours, inches))
    await on.close()
  }

  <dialog.Dialog aria-label="New rain" on.close={on.close()}>
    <h2>"New rain"</h2>
    <p class="muted">"Checks made before it stopped will no longer count on the board."</p>
    <form on.submit={save(form)}>
      <WhenInput question="When did it stop?"/>
      <div class="pair">
        <Input label="Inches (optional)" name="inches" inputmode="decimal"/>
        <Input label="Hours it fell (optional)" name="hours" inputmode="numeric"/>
      </div>
      <FormButtons save="Save rain" on.cancel={on.close()}/>
    </form>
  </dialog.Dialog>
}

// A slip in the date would otherwise leave wet fields marked fit, with nothing to say so.
fn announce(is_latest: Bool) {
  if is_latest { return toasts.show("The rain is recorded.", kind: :success) }
  toasts.show(
    "Saved, but a later rain is already recorded, so the board hasn't started over.",
    kind: :warning,
    duration: 10s,
  )
}

pub view CorrectRainDialog(rain: ShownRain, on.close) {
  var draft = Draft.of(rain.details)

  <dialog.Dialog aria-label="Correct this rain" on.close={on.close()}>
    <h2>"Correct this rain"</h2>
    <form
      edits={edit @draft}
      key={rain.id}
      on.submit={
        await Server.rains.correct(rain.id, form)
        on.close()
      }
    >
      <TimeInput label="When it stopped" value={edit @draft.at}/>
      <div class="pair">
        <Input label="Inches (optional)" value={edit @draft.inches} inputmode="decimal"/>
        <Input label="Hours it fell (optional)" value={edit @draft.hours} inputmode="numeric"/>
      </div>
      <FormButtons save="Save rain" on.cancel={on.close()}/>
    </form>
  </dialog.Dialog>
}
