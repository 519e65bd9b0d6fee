import ../office
import ../rules/changes { Record }
import ../rules/records { Installer, InstallerId, Name }
import ./name_field { NameField }
import ./record_dialog { RecordDialog }
import ./typed_fields { DateField, typed }

pub view InstallerForm(existing: Installer?) {
  var id = existing?.id else InstallerId(office.new_id())
  var name: Text = existing?.name else ""
  var team: Text = existing?.team else ""
  var last_day = typed(existing?.last_day)

  fn draft() -> Record? {
    Record.installer(Installer {
      id: @id,
      name: try Name.of(@name.trim()),
      team: @team.trim(),
      last_day: try @last_day.optional(),
      certificates: existing?.certificates else [],
    })
  }

  <RecordDialog
    title={if existing is none { "New installer" } else { "Edit installer" }}
    draft={draft()}
    existing={existing.map(it => Record.installer(it))}
  >
    <NameField label="Name" value={edit @name}/>
    <div class="pair">
      <label>"Team or depot" <input placeholder="Optional" value={edit @team}/></label>
      <DateField
        label="Last day"
        hint="For a leaver. The jobs that they supervised until then still count."
        day={edit @last_day}
      />
    </div>
  </RecordDialog>
}
