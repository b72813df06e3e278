// Asks the manager before a change to the rains opens fields to crews.
import calls { CallError }
import locale
import widgets/dialog
import ../../share/rainfall { opens_fields_code }
import ../../src/openings { Opening }
import ../../src/readiness { Status }
import ../../src/state { FieldId }
import ./words

// Returns false if the manager cancels. `save` is given the fields that they've agreed to. A report
// can come in while the question is open, so it may have to be asked again.
pub fn save_once_agreed(
  save: fn(List<FieldId>) fails CallError,
  find_opened: fn() -> List<Opening> fails CallError,
) -> Bool {
  var opened = List<Opening>()
  while not await try_saving(opened, save) {
    opened = await find_opened()
    if not opened.is_empty() and not await ask_to_open(opened) { return false }
  }

  true
}

// Returns false, having saved nothing, if it would open a field that wasn't named.
pub fn try_saving(named: [Opening], save: fn(List<FieldId>) fails CallError) -> Bool {
  await save(named.map(it => it.field_id)) catch e {
    if e.code == opens_fields_code { return false }
    fail e
  }

  true
}

fn ask_to_open(opened: [Opening]) -> Bool {
  await dialog.confirm(
    "Open {opened.size.with_noun("field", "fields")} to crews?",
    detail: describe(opened),
    accept: "Save anyway",
    is_destructive: true,
  )
}

// This names every field, however many there are.
pub fn describe(opened: [Opening]) -> Text {
  if opened.is_empty() { return "No field would open to crews now." }
  sentences = [Status.fit, :probably_fit].filter_map(status => {
    names = opened.filter(it => it.status == status).map(it => it.name)
    if names.is_empty() { return none }
    Text("{locale.list(names)} would become {words.status_label(status).lower_ascii()}.")
  })

  sentences.join(" ")
}
