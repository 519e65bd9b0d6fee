// Changes a model's practice limit from a date. Its first limit is in model_form.stet.
import ../calendar
import ../office
import ../rules/changes { Record }
import ../rules/records { LimitChange, LimitChangeId, ModelId }
import ../words
import ./record_dialog { RecordDialog }
import ./typed_fields { DateField, LimitField, typed }

pub view LimitForm(model: ModelId, existing: LimitChange?) {
  var id = existing?.id else LimitChangeId(office.new_id())
  var from = typed(existing?.from)
  var practice_days = typed(
    if existing is some(it) {
      it.practice_days
    } else {
      office.register.model(model)?.limit_on(calendar.today)
    }
  )

  fn draft() -> Record? {
    Record.limit(model, LimitChange {
      id: @id,
      from: try @from.required(),
      practice_days: try @practice_days.optional(),
    })
  }

  <RecordDialog
    title="Practice limit for {words.model(office.register, model)}"
    draft={draft()}
    existing={existing.map(it => Record.limit(model, it))}
  >
    <p class="muted">
      if existing is none {
        "Earlier days stay as they were. The new limit is measured from each person's last practice, even if that came before it."
      } else {
        "This corrects the limit for all its days. To leave earlier days as they were, cancel and choose “Change from a date”."
      }
    </p>
    <DateField label="From" required day={edit @from}/>
    <LimitField days={edit @practice_days}/>
  </RecordDialog>
}
