// Who is on the way to check a field.
import icons { Icon }
import ../../src/errands { ShownErrand }
import ../../src/state { FieldId }

pub view ErrandBadge(errand: ShownErrand?) {
  if errand is some(it) {
    <span class="badge errand">
      <Icon name={icons.footprints}/>
      if it.is_own { "You're on the way" } else { "{it.scout} is on the way" }
    </span>
  }
}

pub view ErrandControls(field_id: FieldId, errand: ShownErrand?) {
  <ErrandBadge errand={errand}/>
  if errand is none {
    <button key={field_id} on.click={await Server.errands.begin(field_id)}>"I'll go check"</button>
  } else if errand?.is_own == true {
    <button key={field_id} class="ghost" on.click={await Server.errands.cancel(field_id)}>
      "I'm not going"
    </button>
  }
}
