// The dialog in which a manager sends a crew to a field.
import calls
import widgets/dialog
import widgets/toasts
import ../../src/cards { Card }
import ../../src/crews { Destination, ShownCrew }
import ../../src/state { Job }
import ./layout { FormButtons }
import ./status { StatusMark }
import ./words

pub view SendDialog(card: Card, all_crews: List<ShownCrew>, on.close) {
  live decision = calls.deciding_on(Destination { field_id: card.id, status: card.status })
  live name = card.details.name

  <dialog.Dialog aria-label="Send a crew" on.close={on.close()}>
    <h2>"Send a crew to {@name}"</h2>
    <p class="row tight"><StatusMark status={card.status}/><span>{status.reason(card)}</span></p>
    if card.status is :probably_fit {
      <p class="alert warning">"Nobody has checked {@name} itself since the rain."</p>
    }
    <form
      key={card.id}
      on.submit={
        await Server.crews.send(@decision.seen, form)
        toasts.show("The board now shows that crew at {@name}.", kind: :success)
        on.close()
      }
    >
      <div class="pair">
        <CrewSelect all_crews={all_crews}/>
        <label>
          "Job"
          <select name="job" required>
            <option value="">"Choose…"</option>
            for job in Job.all {
              <option value={job.name}>{words.job_label(job)}</option>
            }
          </select>
        </label>
      </div>
      if all_crews.all(crew => crew.posting is not none) {
        <p class="muted">
          "No crew is free. End a trip or add a crew under " <a href="/crews">"Crews"</a> "."
        </p>
      }
      <FormButtons save="Send crew" on.cancel={on.close()}/>
    </form>
  </dialog.Dialog>
}

// No crew is chosen at first, and one that goes out stays listed, so that another manager's change
// can't switch the choice to a different crew.
view CrewSelect(all_crews: List<ShownCrew>) {
  <label>
    "Crew"
    <select name="crew_id" required>
      <option value="">"Choose…"</option>
      for crew in all_crews {
        <option value={crew.id}>
          if crew.posting is some(posting) {
            "{crew.name} (at {posting.trip.field})"
          } else {
            "{crew.name}"
          }
        </option>
      }
    </select>
  </label>
}
