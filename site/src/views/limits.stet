// A model's practice limits, in date order.
import ../calendar
import ../forms/editor { Form }
import ../rules/days { Day }
import ../rules/records { Model, PracticeDays }
import ../words
import ./edit_button { EditButton }
import ./phase { Phase, PhaseBadge }

pub view Limits(model: Model) {
  changes = model.limit_changes.sorted_by(it => it.from)

  <div class="row heading">
    <h2>"Practice limit"</h2>
    <button
      class="small end"
      aria-label="Change from a date: practice limit"
      on.click={editor.open(:limit(model.id, none))}
    >
      "Change from a date"
    </button>
  </div>
  <ul class="list limits">
    <Limit
      days={model.practice_days}
      first={none}
      last={changes.first()?.from.plus(-1)}
      opens={:model(model)}
    />
    for at, change in changes {
      <Limit
        days={change.practice_days}
        first={change.from}
        last={changes.get(at + 1)?.from.plus(-1)}
        opens={:limit(model.id, change)}
      />
    }
  </ul>
}

view Limit(days: PracticeDays?, first: Day?, last: Day?, opens: Form) {
  dates = words.period(first, last)
  name = if first is some(day) { "limit from {words.date(day)}" } else { "first limit" }

  <li>
    <div>
      if days is some(length) { {length.with_noun("day", "days")} } else { "Never lapses" }
      <small>
        if dates.is_empty() { "Always in force" } else { "In force {dates}" }
      </small>
    </div>
    <PhaseBadge phase={Phase(first, last, calendar.today)}/>
    <EditButton aria-label="Correct the {name}" on.click={editor.open(opens)}/>
  </li>
}
