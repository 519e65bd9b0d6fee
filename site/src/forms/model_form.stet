import ../office
import ../rules/changes { Record }
import ../rules/records { Model, ModelId, Name, PracticeDays }
import ./name_field { NameField }
import ./record_dialog { RecordDialog }
import ./typed_fields { LimitField, Typed, typed }

const usual_practice_days = 180

pub view ModelForm(existing: Model?) {
  var id = existing?.id else ModelId(office.new_id())
  var name: Text = existing?.name else ""
  var description: Text = existing?.description else ""
  var practice_days: Typed<PracticeDays> = if existing is some(it) {
    typed(it.practice_days)
  } else {
    :value(usual_practice_days)
  }

  fn draft() -> Record? {
    Record.model(Model {
      id: @id,
      name: try Name.of(@name.trim()),
      description: @description.trim(),
      practice_days: try @practice_days.optional(),
      routes: existing?.routes else [],
      limit_changes: existing?.limit_changes else [],
    })
  }

  <RecordDialog
    title={if existing is none { "New model" } else { "Edit model" }}
    draft={draft()}
    existing={existing.map(it => Record.model(it))}
  >
    <div class="pair">
      <NameField label="Name" value={edit @name}/>
      <label>"Description" <input placeholder="Optional" value={edit @description}/></label>
    </div>
    <LimitField days={edit @practice_days}/>
    if existing is not none {
      <small class="muted">
        "This corrects the model's first limit for all its days. To leave earlier days as they were, cancel and choose “Change from a date”."
      </small>
    }
  </RecordDialog>
}
