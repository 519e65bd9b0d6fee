// The table of jobs filters on a model's name, which can change. So the address and the saved views
// have its id. An older view or bookmark still has the name.
import locale
import extra/data_table { FilterOption, Query }
import ../rules/records { Register }

const name_field = "model"
pub const id_field = "model_id"

// The query to keep. A name that no model has becomes an id that none can have.
pub fn by_id(query: Query, register: Register) -> Query {
  var next = copy query
  for name in query.filter_values(name_field) {
    id = if register.models.first_where(it => it.name == name) is some(it) {
      "{it.id}"
    } else {
      "none"
    }

    next = next.with_filter(name_field, name, false).with_filter(id_field, id, true)
  }

  Query { ..query, filter: next.filter }
}

// The query to give the table. Only the ids of models that can't be found are left in it.
pub fn by_name(query: Query, register: Register) -> Query {
  var next = by_id(query, register)
  for id in next.filter_values(id_field) {
    model = register.models.first_where(it => "{it.id}" == id) else continue
    next = next.with_filter(id_field, id, false).with_filter(name_field, model.name, true)
  }

  Query { ..query, filter: next.filter }
}

// The rest take a query from `by_name`. This gives the models that have a job or are ticked, even
// if the table hasn't been given any of their rows.
pub fn options(query: Query, register: Register) -> List<FilterOption> {
  ticked = query.filter_values(name_field)
  var offered = register.models
    .filter(model => ticked.has(model.name) or register.jobs.any(job => job.model == model.id))
    .map(model => FilterOption { value: model.name, label: model.name })
  locale.sort_by(edit offered, it => it.label)
  offered
}

pub fn has_missing(query: Query) -> Bool { not query.filter_values(id_field).is_empty() }

// With no name to filter on, the table would list every model's jobs.
pub fn has_only_missing(query: Query) -> Bool {
  has_missing(query) and query.filter_values(name_field).is_empty()
}
