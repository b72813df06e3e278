// The dialogs in which a manager adds a field or edits one.
import editing { Draft }
import widgets/dialog
import widgets/toasts
import ../../src/farm_fields { FieldDetails }
import ../../src/state { Crop, FieldId }
import ./layout { FormButtons, Input }
import ./words

// This stays open after a save, since a farm's fields are usually entered in one sitting.
pub view NewFieldDialog(on.close) {
  var draft = Draft<FieldDetails>.blank()

  <dialog.Dialog aria-label="Add fields" on.close={on.close()}>
    <h2>"Add fields"</h2>
    <form
      edits={edit @draft}
      key={0}
      on.submit={
        name = Text(@draft.name.text())
        _ = await Server.farm_fields.add(form)
        toasts.show("Added {name}.", kind: :success)
        form.reset()
        Window.focus("field-name")
      }
    >
      <FieldInputs field={edit @draft}/>
      <footer>
        <button class="primary">"Add field"</button>
        <button type="button" on.click={on.close()}>"Done"</button>
      </footer>
    </form>
  </dialog.Dialog>
}

pub view EditFieldDialog(id: FieldId, details: FieldDetails, on.close) {
  var draft = Draft.of(details)

  <dialog.Dialog aria-label="Edit field" on.close={on.close()}>
    <h2>"Edit {details.name}"</h2>
    <form
      edits={edit @draft}
      key={id}
      on.submit={
        await Server.farm_fields.update(id, form)
        on.close()
      }
    >
      <FieldInputs field={edit @draft}/>
      <FormButtons save="Save" on.cancel={on.close()}/>
    </form>
  </dialog.Dialog>
}

view FieldInputs(edit field: Draft<FieldDetails>) {
  <Input label="Name" id="field-name" value={edit @field.name} required autocomplete="off"/>
  <div class="pair">
    <Input label="Acres" inputmode="numeric" value={edit @field.acres} required/>
    <label>
      "Crop"
      <select value={edit @field.crop}>
        for crop in Crop.all {
          <option value={crop.name}>{words.crop_label(crop)}</option>
        }
      </select>
    </label>
  </div>
  <Input
    label="Area (optional)"
    value={edit @field.area}
    placeholder="A part of the farm, such as River"
  />
  <Input label="Notes" value={edit @field.note} placeholder="Soil, tile, where to check"/>
}
