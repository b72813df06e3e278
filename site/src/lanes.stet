// The board's five lanes, from fit to too wet.
import icons { Icon }
import locale
import text_search
import ../../src/cards { Card }
import ../../src/crews { ShownCrew }
import ../../src/readiness { Status }
import ../../src/state { Crop, FieldId }
import ./errand { ErrandBadge }
import ./status { MissedNote }
import ./words

pub view Lanes(
  cards: List<Card>,
  all_crews: List<ShownCrew>,
  may_send: Bool,
  on.report: FieldId,
  on.send: FieldId,
) {
  var search = ""
  var crop: Crop? = none
  live shown = by_name(cards.filter(card => {
    text_search.contains(card.details.name, @search)
      and (@crop is none or card.details.crop == @crop)
  }))

  <div class="row board-filters">
    <input type="search" aria-label="Find a field" placeholder="Find a field" value={edit @search}/>
    <div class="segmented" role="group" aria-label="Crop">
      <button aria-pressed={@crop is none} on.click={@crop = none}>"All"</button>
      for choice in Crop.all if choice == @crop or cards.any(card => card.details.crop == choice) {
        <button aria-pressed={choice == @crop} on.click={@crop = choice}>
          {words.crop_label(choice)}
        </button>
      }
    </div>
    if @shown.size < cards.size {
      <span class="muted">"Showing {@shown.size} of {cards.size}"</span>
    }
  </div>
  <div class="lanes">
    for lane in Status.all {
      <Lane lane={lane} cards={@shown.filter(card => card.status == lane)}>
        view item(card) {
          <FieldCard
            card={card}
            crews_here={all_crews.filter(crew => crew.posting?.trip.field_id == card.id)}
            may_send={may_send}
            on.report={on.report(card.id)}
            on.send={on.send(card.id)}
          />
        }
      </Lane>
    }
  </div>
}

fn by_name(take cards: List<Card>) -> List<Card> {
  locale.sort_by(edit cards, card => card.details.name)
  cards
}

view Lane(lane: Status, cards: List<Card>, item: view(Card)) {
  <div class="lane {lane.name}" role="region" aria-label={words.status_label(lane)}>
    <header>
      <h2>{words.status_label(lane)}</h2>
      <small>{words.count_and_acres(cards.map(card => card.details))}</small>
    </header>
    <ul>
      for card in cards { item(card) }
    </ul>
  </div>
}

view FieldCard(card: Card, crews_here: List<ShownCrew>, may_send: Bool, on.report, on.send) {
  live name = card.details.name
  live reason = status.reason(card)

  <li class="field-card">
    <a href="/fields/{card.id}">{@name}</a>
    <small class="muted">{words.size_and_crop(card.details)}</small>
    if not @reason.is_empty() { <p class="reason">{@reason}</p> }
    if card.report is some(report) and not report.note.is_blank() { <q>{report.note}</q> }
    <MissedNote card={card}/>
    if card.is_due_a_recheck { <span class="badge warning">"Due a recheck"</span> }
    <ErrandBadge errand={card.errand}/>
    for crew in crews_here {
      <span class="badge"><Icon name={icons.tractor}/>{crew.name}</span>
    }
    <div class="row tight">
      <button class="small" aria-label="Report {@name}" on.click={on.report()}>"Report"</button>
      if may_send and card.is_workable {
        <button class="small" aria-label="Send a crew to {@name}" on.click={on.send()}>
          "Send crew"
        </button>
      }
    </div>
  </li>
}
