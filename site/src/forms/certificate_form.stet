import ../calendar
import ../office
import ../rules/changes { Record }
import ../rules/records { Certificate, CertificateId, CourseId, InstallerId }
import ../words
import ./record_dialog { RecordDialog }
import ./typed_fields { DateField, typed }

pub view CertificateForm(holder: InstallerId, existing: Certificate?) {
  var id = existing?.id else CertificateId(office.new_id())
  var course: CourseId? = existing?.course
  var issued = typed(some(existing?.issued else calendar.today))
  var expires = typed(existing?.expires)
  var reference: Text = existing?.reference else ""

  fn draft() -> Record? {
    Record.certificate(holder, Certificate {
      id: @id,
      course: try @course,
      issued: try @issued.required(),
      expires: try @expires.optional(),
      reference: @reference.trim(),
    })
  }

  <RecordDialog
    title="Certificate for {words.person(office.register, holder)}"
    draft={draft()}
    existing={existing.map(it => Record.certificate(holder, it))}
  >
    <div class="pair">
      <label>
        "Course"
        <select required value={edit @course}>
          <option value="">"Choose a course"</option>
          for it in office.register.courses { <option value="{it.id}">{it.name}</option> }
        </select>
      </label>
      <label>"Certificate number" <input value={edit @reference} placeholder="Optional"/></label>
      <DateField label="Issued" required day={edit @issued}/>
      <DateField label="Valid until" hint="Blank if it never expires." day={edit @expires}/>
    </div>
  </RecordDialog>
}
