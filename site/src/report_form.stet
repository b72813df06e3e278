// The dialog in which a scout reports a field.
import icons { Icon }
import widgets/dialog
import widgets/toasts
import ../../src/reports
import ../../src/state { FieldId }
import ./layout { FormButtons, Input }
import ./when_input { WhenInput }

pub view ReportDialog(field_id: FieldId, name: Str, latest_rain: Moment?, on.close) {
  var known_rain = latest_rain

  <dialog.Dialog aria-label="Report a check" on.close={on.close()}>
    <h2>"How is {name}?"</h2>
    <form
      key={field_id}
      on.submit={
        match await Server.reports.add(field_id, @known_rain, form) {
          :since_rain => toasts.show("Your report on {name} is saved.", kind: :success)
          :before_rain => toasts.show(
            "Saved in {name}'s history. That check was before the latest rain, so it doesn't count on the board.",
            kind: :warning,
            duration: 10s,
          )
        }

        on.close()
      }
    >
      <fieldset name="condition" class="conditions">
        <legend class="sr-only">"Condition"</legend>
        <label class="wet">
          <input type="radio" name="condition" value="wet" required/>
          <Icon name={icons.droplets}/>
          "Too wet"
        </label>
        <label class="fit">
          <input type="radio" name="condition" value="fit" required/>
          <Icon name={icons.tractor}/>
          "Fit for machinery"
        </label>
      </fieldset>
      <WhenInput question="When did you check?"/>
      <Input label="Note (optional)" name="note" placeholder="Water standing in the low corner"/>
      <FormButtons save="Save report" on.cancel={on.close()}/>
    </form>
  </dialog.Dialog>
}
