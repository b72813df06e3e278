// The list of the farm's fields.
import icons { Icon }
import extra/data_table { DataTable }
import ../../src/account
import ../../src/farm_fields { ListedField }
import ./field_forms { EditFieldDialog, NewFieldDialog }
import ./layout { Shell }
import ./words

view FieldsScreen() at "/fields" in Shell {
  live fields = await Server.farm_fields.list()
  live may_manage = await Server.account.may_manage()
  live farmed = @fields.filter(field => not field.is_retired)
  live columns = [
    data_table.column("details.name", "Field"),
    data_table.column("details.area", "Area"),
    data_table.column("details.crop", "Crop", filter: true),
    data_table.column("details.acres", "Acres"),
    data_table.column("details.note", "Notes", sortable: false, cell_class: "wrap"),
    data_table.actions_column("Actions", width: 96),
  ]

  live table =
    data_table.table(@fields, field => "{field.id}", @columns, default_sort: "details.name")

  var is_adding = false
  var edited_id: Int? = none

  <title>"Fields"</title>
  <header>
    <hgroup>
      <h1>"Fields"</h1>
      <p>{words.count_and_acres(@farmed.map(field => field.details))}</p>
    </hgroup>
    if @may_manage {
      <button class="primary" on.click={@is_adding = true}>
        <Icon name={icons.plus}/>
        "Add fields"
      </button>
    }
  </header>
  <DataTable table={@table} label="Fields" empty="No fields yet. A manager adds them here.">
    view cell(field, column) {
      match column {
        "details.name" => {
          <a href="/fields/{field.id}">{field.details.name}</a>
          if field.is_retired { " " <span class="badge">"Retired"</span> }
        }
        "details.crop" => "{words.crop_label(field.details.crop)}"
        "details.acres" => "{field.details.acres.with_commas()}"
        "actions" => if @may_manage {
          <EditButton field={field} on.click={@edited_id = field.id}/>
        }
        else => "{@table.cell_text(field, column)}"
      }
    }
  </DataTable>
  if @is_adding { <NewFieldDialog on.close={@is_adding = false}/> }
  if @fields.first_where(field => field.id == @edited_id) is some(field) {
    <EditFieldDialog id={field.id} details={field.details} on.close={@edited_id = none}/>
  }
}

view EditButton(field: ListedField, ...button) {
  <button class="ghost small" aria-label="Edit {field.details.name}" ...>"Edit"</button>
}
