// Asks where a rain fell.
import calls
import locale
import text_search
import ../../share/rainfall { none_ticked_message }
import ../../src/farm_fields { Area, AreaField }
import ../../src/state { FieldId }

// The server tests this too, but would let it pass if a field had just been added.
pub fn check_is_any_ticked(areas: [Area], missed: [FieldId]) {
  if not missed.is_empty() and ids_in(areas).all(id => missed.has(id)) {
    fail calls.invalid(none_ticked_message)
  }
}

// A field is ticked unless it's in `missed`, so one that isn't listed here stays as it was, and one
// that's added meanwhile comes in ticked. `on.change` is given the new `missed`. `areas` is empty
// until it has loaded.
pub view WhereInput(
  areas: List<Area>,
  missed: List<FieldId>,
  on.change: List<FieldId>,
  ...fieldset,
) {
  var has_chosen_some = false
  live is_some = @has_chosen_some or not missed.is_empty()

  // What it missed before "Whole farm" was pressed, in case that was a slip.
  var set_aside: List<FieldId>? = none

  fn choose_whole_farm() {
    if @is_some { @set_aside = missed }
    @has_chosen_some = false
    on.change([])
  }

  fn choose_some(unticked: [FieldId]) {
    @has_chosen_some = true
    on.change(unticked.sorted())
  }

  <fieldset class="where" data-never-store="" ...>
    <legend>"Where did it fall?"</legend>
    <div class="segmented">
      <button type="button" aria-pressed={not @is_some} on.click={choose_whole_farm()}>
        "Whole farm"
      </button>
      <button
        type="button"
        aria-pressed={@is_some}
        disabled={areas.is_empty()}
        on.click={if not @is_some { choose_some(copy (@set_aside else ids_in(areas))) }}
      >
        "Some fields"
      </button>
    </div>
    if @is_some and not areas.is_empty() {
      <Ticks areas={by_name(areas)} missed={missed} on.change={choose_some(value)}/>
    }
  </fieldset>
}

fn ids_in(areas: [Area]) -> List<FieldId> {
  areas.flat_map(area => area.fields.map(field => field.id))
}

fn by_name(take areas: List<Area>) -> List<Area> {
  for edit area in areas { locale.sort_by(edit area.fields, field => field.name) }
  locale.sort_by(edit areas, area => area.name else "")
  areas.sorted_by(area => area.name is none)
}

view Ticks(areas: List<Area>, missed: List<FieldId>, on.change: List<FieldId>) {
  var search = ""
  live all = ids_in(areas)
  live has_areas = areas.any(area => area.name is not none)
  live ticked_count = @all.count(id => not missed.has(id))
  live found = areas
    .map(area => Area {
      ..area,
      fields: area.fields.filter(field => matches(field, area, @search)),
    })
    .filter(area => not area.fields.is_empty())

  fn set_ticked(ids: [FieldId], is_ticked: Bool) {
    others = missed.filter(id => not ids.has(id))
    on.change(if is_ticked { others } else { others + ids })
  }

  <div class="area-ticks" role="group" aria-label="Whole areas">
    for area in areas if @has_areas {
      ids = area.fields.map(field => field.id)
      count = ids.count(id => not missed.has(id))
      <label>
        <input
          type="checkbox"
          aria-label="{area.name else "No"} area"
          checked={count == ids.size}
          on.change={set_ticked(ids, checked)}
        />
        <span>
          "{area.name else "No area"} " <small class="muted">"{count} of {ids.size}"</small>
        </span>
      </label>
    }
  </div>
  <div class="row tight">
    // Enter would otherwise save the rain with only some of its ticks.
    <input
      type="search"
      aria-label="Find a field to tick"
      placeholder="Find a field"
      value={edit @search}
      on.keydown.enter.prevent={}
    />
    <button type="button" class="ghost small" on.click={set_ticked(ids_in(@found), true)}>
      "Tick all"
    </button>
    <button type="button" class="ghost small" on.click={set_ticked(ids_in(@found), false)}>
      "Untick all"
    </button>
  </div>
  <div class="field-ticks" role="group" aria-label="Single fields">
    for area in @found {
      if @has_areas { <p class="eyebrow">{area.name else "No area"}</p> }
      for field in area.fields {
        <label>
          <input
            type="checkbox"
            checked={not missed.has(field.id)}
            on.change={set_ticked([field.id], checked)}
          />
          {field.name}
        </label>
      }
    }
    if @found.is_empty() { <p class="muted">"No field matches."</p> }
  </div>
  <small role="status">"{@ticked_count} of {@all.size.with_noun("field", "fields")} ticked"</small>
}

fn matches(field: AreaField, area: Area, search: Str) -> Bool {
  text_search.contains(field.name, search)
    or (area.name is some(name) and text_search.contains(name, search))
}
