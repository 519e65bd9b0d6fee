// What every form shares: a preview of who the change affects, its refusal, and its buttons.
import unicode
import widgets/dialog
import ../calendar
import ../effects { Effect }
import ../office
import ../rules/changes { Change, Record }
import ../rules/checks { Refusal }
import ../rules/findings { Findings }
import ../rules/records { Register }
import ../views/effect_list { EffectList }
import ../words
import ./editor
import ./picker { is_unpicked }

type Outcome = incomplete | refused(Refusal) | accepted(List<Effect>)

// `draft` is what the fields hold, once they make a whole record. `existing` is the record as it
// was when the form opened, or none for a new one. `search` is what's typed in the form's picker.
pub view RecordDialog(
  title: Str,
  draft: Record?,
  existing: Record?,
  search: Str = "",
  children: view(),
) {
  <ChangeDialog
    title={title}
    draft={draft.map(it => Change.save(it))}
    existing={existing}
    search={search}
  >
    children()
  </ChangeDialog>
}

// The same for a form that does more than save its record.
pub view ChangeDialog(
  title: Str,
  draft: Change?,
  existing: Record?,
  search: Str = "",
  can_delete: Bool = true,
  children: view(),
) {
  var is_deleting = false
  var has_tried = false
  live change: Change? = if @is_deleting {
    existing.map(it => Change.remove(it))
  } else if is_unpicked(search) {
    none
  } else {
    draft
  }

  live outcome = try_out(office.register, office.findings, @change, existing)

  fn submit() {
    wanted = copy (@change else {
      @has_tried = true
      Window.focus_match("dialog [aria-invalid=true]", 0)
      return
    })

    office.commit(wanted, existing) catch _ {
      // The outcome or the office already has the reason, and the form now shows it.
      @has_tried = true
      return
    }

    editor.finish(wanted)
  }

  <dialog.AlertDialog class="record" aria-label={title} on.close={editor.close()}>
    <form on.submit={submit()}>
      <h2>{title}</h2>
      if @is_deleting and existing is some(record) {
        <p>"Delete {words.record(office.register, record)}?"</p>
      }
      // They're only hidden, since a field that's drawn afresh loses text that isn't in its record.
      <fieldset hidden={@is_deleting} disabled={@is_deleting}>children()</fieldset>
      if office.obstacle is some(obstacle) {
        <p class="alert danger" role="alert">{obstacle.message}</p>
      }
      match @outcome {
        :incomplete if @has_tried and is_unpicked(search) => <p class="alert danger" role="alert">
          "“{unicode.trim(search)}” hasn't been picked. Pick it from the list, or clear it."
        </p>
        :refused(refusal) => if @has_tried or @is_deleting or refusal == :out_of_date {
          <p class="alert danger" role="alert">{refusal.message}</p>
        }
        :accepted(found) if @is_deleting or draft != existing.map(it => Change.save(it)) => <Preview
          effects={found}
        />
        else => {}
      }
      if @is_deleting {
        <footer>
          <button type="button" autofocus on.click={@is_deleting = false}>"Keep it"</button>
          <button class="danger" disabled={@outcome is :refused(_)}>"Delete it"</button>
        </footer>
      } else {
        <footer>
          if can_delete and existing is not none {
            <button type="button" class="ghost delete" on.click={@is_deleting = true}>
              "Delete"
            </button>
          }
          <button type="button" on.click={editor.close()}>"Cancel"</button>
          <button class="primary">"Save"</button>
        </footer>
      }
    </form>
  </dialog.AlertDialog>
}

fn try_out(register: Register, findings: Findings, change: Change?, seen: Record?) -> Outcome {
  wanted = change else return :incomplete
  next = changes.apply(register, wanted, seen, findings.today) catch refusal {
    return :refused(refusal)
  }

  :accepted(effects.between(register, findings, next))
}

view Preview(effects: [Effect]) {
  <div class="preview" role="status">
    if effects.is_empty() {
      <p class="muted">"Everyone was rechecked, and this changes no approval."</p>
    } else {
      <p><b>"Everyone was rechecked. This will change:"</b></p>
      <EffectList effects={effects}/>
    }
  </div>
}
