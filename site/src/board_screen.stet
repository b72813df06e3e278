// The board, which is the first screen.
import icons { Icon }
import ../../src/account
import ../../src/board
import ../../src/cards { Card }
import ../../src/crews { ShownCrew }
import ../../src/rain_history { LatestOnFarm }
import ../../src/rains { ShownRain }
import ../../src/readiness { Status }
import ../../src/state { FieldId }
import ./crew_list { CrewList, CrewWarnings }
import ./lanes { Lanes }
import ./layout { Shell }
import ./next_visit { NextVisit }
import ./rain_forms { RecordRainButton }
import ./report_form { ReportDialog }
import ./sample_notice { LoadSampleButton }
import ./send_form { SendDialog }
import ./words

view BoardScreen() at "/" in Shell {
  live today = await Server.board.today()
  live may_manage = await Server.account.may_manage()

  // The dialogs are drawn here, so that one stays open if its card moves to another lane.
  var reported_id: FieldId? = none
  var destination_id: FieldId? = none

  <title>"Field board"</title>
  <header>
    <hgroup>
      <h1>"Field board"</h1>
      <p>{rain_summary(@today.rain)}</p>
    </hgroup>
    if @may_manage {
      <RecordRainButton farm_rain={@today.rain.map(rain => LatestOnFarm(rain.ended_at))}/>
    }
  </header>
  if @today.cards.is_empty() {
    <EmptyFarm may_manage={@may_manage}/>
  } else {
    <CrewWarnings all_crews={@today.crews} may_manage={@may_manage}/>
    <AcreBar cards={@today.cards}/>
    <div class="columns">
      <NextVisit
        suggestions={@today.suggestions}
        cards={@today.cards}
        on.report={@reported_id = value}
      />
      <CrewPanel all_crews={@today.crews} may_manage={@may_manage}/>
    </div>
    <Lanes
      cards={@today.cards}
      all_crews={@today.crews}
      may_send={@may_manage}
      on.report={@reported_id = value}
      on.send={@destination_id = value}
    />
  }
  if @today.cards.first_where(card => card.id == @reported_id) is some(card) {
    <ReportDialog
      field_id={card.id}
      name={card.details.name}
      own_rain={card.own_rain}
      on.close={@reported_id = none}
    />
  }
  if @today.cards.first_where(card => card.id == @destination_id) is some(card) {
    <SendDialog card={card} all_crews={@today.crews} on.close={@destination_id = none}/>
  }
}

fn rain_summary(latest: ShownRain?) -> Text {
  rain =
    latest else return "No rain has been recorded yet. The board starts learning after the first."
  amount = if rain.details.inches is some(inches) { ", {inches} in," } else { "" }
  stopped = "The latest rain{amount} stopped {rain.when}."
  if words.coverage(rain) is some(coverage) { "{stopped} {coverage}" } else { stopped }
}

// The whole farm's acres, shared out by status.
view AcreBar(cards: List<Card>) {
  live workable = acres(cards.filter(card => card.is_workable))

  <figure class="acre-bar">
    <figcaption>
      <strong>{@workable.with_commas()}</strong>
      " of {acres(cards).with_commas()} acres are fit or probably fit"
    </figcaption>
    <div>
      for status in Status.all {
        share = acres(cards.filter(card => card.status == status))
        if share > 0 {
          label = "{words.status_label(status)}: {share.with_commas()} acres"
          <span
            class={status.name}
            style.flex-grow="{share}"
            role="img"
            aria-label={label}
            title={label}
          ></span>
        }
      }
    </div>
  </figure>
}

fn acres(cards: [Card]) -> Int { cards.sum(card => Int(card.details.acres)) }

view CrewPanel(all_crews: List<ShownCrew>, may_manage: Bool) {
  <div class="card stack crew-panel" role="region" aria-label="Crews today">
    <p class="eyebrow"><Icon name={icons.tractor}/>"Crews"</p>
    if all_crews.is_empty() {
      <p class="muted">
        "There are no crews yet. "
        if may_manage { <a href="/crews">"Add one"</a> }
      </p>
    }
    <CrewList all_crews={all_crews} may_manage={may_manage}/>
  </div>
}

view EmptyFarm(may_manage: Bool) {
  <div class="empty">
    <Icon name={icons.sprout}/>
    <h2>"No fields yet"</h2>
    if may_manage {
      <p>"Add your fields, record each rain, and have scouts report what they find."</p>
      <div class="row">
        <a class="button primary" href="/fields">"Add your fields"</a>
        <LoadSampleButton/>
      </div>
    } else {
      <p>"They'll be here once a manager has added them."</p>
    }
  </div>
}
