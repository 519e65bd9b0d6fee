// How long a closed route is kept.
import ../rules/days { Day }
import ../rules/records { Keeping }
import ./typed_fields { DateField, Typed }

pub table Length | label: Str {
  for_good       | "For good"
  through        | "Through a date"
  not_at_all     | "Not at all"
}

pub data KeepingFields { length: Length, end: Typed<Day> = :blank }

pub fn KeepingFields.new(keeping: Keeping) -> KeepingFields {
  match keeping {
    :for_good => KeepingFields { length: :for_good }
    :through(end) => KeepingFields { length: :through, end: :value(end) }
    :not_at_all => KeepingFields { length: :not_at_all }
  }
}

// This is none until the date has been filled in.
pub fn KeepingFields.keeping(self) -> Keeping? {
  match @length {
    :for_good => Keeping.for_good
    :through => Keeping.through(try @end.required())
    :not_at_all => Keeping.not_at_all
  }
}

pub view KeepingField(label: Str, edit fields: KeepingFields) {
  <div class="pair">
    <label>
      {label}
      <select aria-label={label} value={edit @fields.length}>
        for it in Length.all { <option value={it.name}>{it.label}</option> }
      </select>
      <small>"By whoever meets it on its last day."</small>
    </label>
    if @fields.length == :through {
      <DateField label="Kept through" required day={edit @fields.end}/>
    }
  </div>
}
