// Where each crew is.
import icons { Icon }
import widgets/toasts
import ../../src/crews { Posting, ShownCrew, ShownTrip }
import ./server_clock
import ./status { StatusMark }
import ./words

// `buttons` draws what can be done with a crew that's free.
pub view CrewList(all_crews: List<ShownCrew>, may_manage: Bool, buttons: view(ShownCrew)) {
  <ul class="list crews">
    for crew in all_crews {
      <li>
        if crew.posting is some(posting) {
          <CrewOut posting={posting} may_manage={may_manage}/>
        } else {
          <div>{crew.name} <small>"Free"</small></div>
          buttons(crew)
        }
      </li>
    }
  </ul>
}

view CrewOut(posting: Posting, may_manage: Bool) {
  live trip = posting.trip

  <div>
    {@trip.crew}
    <small>
      "{words.job_label(@trip.job)} at "
      <a href="/fields/{@trip.field_id}">{@trip.field}</a>
      ", sent {@trip.sent}"
    </small>
  </div>
  <StatusMark status={posting.status}/>
  if may_manage {
    <span class="row tight" key={@trip.id}>
      <FinishedButton trip={@trip}/>
      <CallBackButton trip={@trip} class="ghost small"/>
    </span>
  }
}

view FinishedButton(trip: ShownTrip) {
  // If a press doesn't get through, the crew had still finished by then.
  var first_pressed_at: Moment? = none

  fn finish() {
    pressed_at = @first_pressed_at else server_clock.now()
    @first_pressed_at = pressed_at
    spoiler = await Server.crews.end_trip(trip.id, :finished, pressed_at) else return
    reason = words.spoiler_reason(spoiler)
    toasts.show(
      "{trip.crew}'s work doesn't count as a check of {trip.field}, since {reason}.",
      kind: :warning,
      duration: 10s,
    )
  }

  <button class="small" aria-label="{trip.crew} has finished" on.click={await finish()}>
    "Finished"
  </button>
}

view CallBackButton(trip: ShownTrip, ...button) {
  <button
    aria-label="Call back {trip.crew}"
    on.click={_ = await Server.crews.end_trip(trip.id, :called_back, server_clock.now())}
    ...
  >
    "Call back"
  </button>
}

// Warns of each crew whose field has stopped being fit since it was sent.
pub view CrewWarnings(all_crews: List<ShownCrew>, may_manage: Bool) {
  for posting in all_crews.filter_map(crew => crew.posting)
      if posting.is_at_risk
      key posting.trip.id {
    <div class="alert danger crew-warning" role="alert">
      <Icon name={icons.triangle_alert}/>
      <p>"{posting.trip.crew} is at {posting.trip.field}, which {trouble(posting)}."</p>
      if may_manage { <CallBackButton trip={posting.trip} class="small"/> }
    </div>
  }
}

fn trouble(posting: Posting) -> Text {
  match posting.status {
    :wet => "has been reported too wet"
    :probably_wet => "is now probably wet"
    else => "is no longer known to be fit"
  }
}
