import ../office
import ../rules/changes { Record }
import ../rules/records { Course, CourseId, Name }
import ./name_field { NameField }
import ./record_dialog { RecordDialog }

pub view CourseForm(existing: Course?) {
  var id = existing?.id else CourseId(office.new_id())
  var name: Text = existing?.name else ""
  var is_hands_on = existing?.is_hands_on else false

  fn draft() -> Record? {
    Record.course(Course { id: @id, name: try Name.of(@name.trim()), is_hands_on: @is_hands_on })
  }

  <RecordDialog
    title={if existing is none { "New course" } else { "Edit course" }}
    draft={draft()}
    existing={existing.map(it => Record.course(it))}
  >
    <NameField label="Name" value={edit @name}/>
    <label>
      <input type="checkbox" checked={edit @is_hands_on}/>
      "Hands-on, so passing it counts as practice"
    </label>
  </RecordDialog>
}
