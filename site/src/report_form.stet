// The dialog in which a scout reports a field.
import icons { Icon }
import zone { LocalTime }
import widgets/dialog
import widgets/toasts
import ../../src/checks { Condition }
import ../../src/farm_clock { When }
import ../../src/rain_history { LatestOnField }
import ../../src/reports { Filing }
import ../../src/state { FieldId, Note }
import ./layout { FormButtons, Input }
import ./server_clock
import ./when_input { WhenInput }

pub view ReportDialog(field_id: FieldId, name: Str, own_rain: LatestOnField?, on.close) {
  var known_rain = own_rain
  var opened_at = server_clock.now()
  var is_earlier = false

  // The check had been made by the time that its answer was chosen, however late that's saved.
  var answered_at = server_clock.now()

  action save(condition: Condition, at: LocalTime?, note: Note) {
    skip if running

    if at is none { when_input.check_is_fresh(@opened_at, "when you checked") }
    when: When = if at is some(typed) { :earlier(typed) } else { :just_now(@answered_at) }
    announce(name, await Server.reports.add(field_id, @known_rain, condition, when, note))
    on.close()  // If this were awaited, a late answer would close whichever form is open by then.
  }

  <dialog.Dialog aria-label="Report a check" on.close={on.close()}>
    <h2>"How is {name}?"</h2>
    // An answer that was put back after a reload would pass for a fresh one.
    <form key={field_id} data-never-store="" on.submit={save(form)}>
      <fieldset name="condition" class="conditions" on.change={@answered_at = server_clock.now()}>
        <legend class="sr-only">"Condition"</legend>
        <label class="wet">
          <input type="radio" name="condition" value="wet" required/>
          <Icon name={icons.droplets}/>
          "Too wet"
        </label>
        <label class="fit">
          <input type="radio" name="condition" value="fit" required/>
          <Icon name={icons.tractor}/>
          "Fit for machinery"
        </label>
      </fieldset>
      <WhenInput question="When did you check?" is_earlier={edit @is_earlier}/>
      <Input label="Note (optional)" name="note" placeholder="Water standing in the low corner"/>
      <FormButtons save="Save report" on.cancel={on.close()}/>
    </form>
  </dialog.Dialog>
}

fn announce(name: Str, filing: Filing) {
  match filing {
    :since_rain => toasts.show("Your report on {name} is saved.", kind: :success)
    :before_rain => toasts.show(
      "Saved in {name}'s history. That check was before the latest rain, so it doesn't count on the board.",
      kind: :warning,
      duration: 10s,
    )
  }
}
