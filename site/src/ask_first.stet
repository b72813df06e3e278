// Asks the manager before a change to the rains opens fields to crews.
import calls { CallError }
import locale
import widgets/dialog
import ../../share/rainfall { opens_fields_code }
import ../../src/openings { Opening }
import ../../src/readiness { Status }
import ../../src/state { FieldId }
import ./words

// Asks only if the change would open a field. Returns false if the manager cancels.
pub fn save_once_agreed(
  save: fn(List<FieldId>) fails CallError,
  find_opened: fn() -> List<Opening> fails CallError,
) -> Bool {
  if await try_saving([], save) { return true }
  await ask_and_save(save, find_opened, opened => opened.is_empty() or await ask_to_open(opened))
}

// `save` is given the fields that the manager has agreed to. A report can come in while the
// question is open, so it may have to be asked again. Returns false if they cancel.
pub fn ask_and_save(
  save: fn(List<FieldId>) fails CallError,
  find_opened: fn() -> List<Opening> fails CallError,
  ask: fn([Opening]) -> Bool,
) -> Bool {
  loop {
    opened = await find_opened()
    if not await ask(opened) { return false }
    if await try_saving(opened, save) { return true }
  }
}

// Returns false, having saved nothing, if it would open a field that wasn't named.
fn try_saving(named: [Opening], save: fn(List<FieldId>) fails CallError) -> Bool {
  await save(named.map(it => it.field_id)) catch e {
    if e.code == opens_fields_code { return false }
    fail e
  }

  true
}

fn ask_to_open(opened: [Opening]) -> Bool {
  await dialog.confirm(
    "Open {opened.size.with_noun("field", "fields")} to crews?",
    detail: describe(opened),
    accept: "Save anyway",
    is_destructive: true,
  )
}

// This names every field, however many there are.
pub fn describe(opened: [Opening]) -> Text {
  if opened.is_empty() { return "No field would open to crews now." }
  sentences = [Status.fit, :probably_fit].filter_map(status => {
    names = opened.filter(it => it.status == status).map(it => it.name)
    if names.is_empty() { return none }
    Text("{locale.list(names)} would become {words.status_label(status).lower_ascii()}.")
  })

  sentences.join(" ")
}
