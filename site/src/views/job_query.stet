// What the list of jobs has been asked for. Its table filters on a model's name, which can change,
// so the address and the saved views have the id. An older view or bookmark still has the name.
import locale
import extra/data_table { FilterOption, Query }
import ../rules/records { ModelId, Register }

const name_field = "model"
pub const id_field = "model_id"

// What's written for a name that no model has, so that it can't pass to a model that takes the
// name.
const no_such_model = "none"

// A model that a query filters on.
type Wanted = found(id: ModelId, name: Text) | missing

pub type JobQuery {
  // As the address and the saved views have it.
  pub readonly by_id: Query,
  models: List<Wanted>,
}

// `query` may have each model by its id or by its name.
pub fn JobQuery.new(query: Query, register: Register) -> JobQuery {
  var next = copy query
  for name in query.filter_values(name_field) {
    named = register.models.first_where(it => it.name == name)?.id
    id = named.map(it => "{it}") else no_such_model
    next = next.with_filter(name_field, name, false).with_filter(id_field, id, true)
  }

  models = next.filter_values(id_field).map(id => find(register, id))
  JobQuery { by_id: Query { ..query, filter: next.filter }, models }
}

fn find(register: Register, id: Str) -> Wanted {
  model = register.models.first_where(it => "{it.id}" == id) else return :missing
  :found(model.id, model.name)
}

// A missing model keeps its id, which the table passes back as it is until Reset clears it.
pub fn JobQuery.for_table(self) -> Query {
  var next = copy @by_id
  for it in @models {
    :found(id, name) = it else continue
    next = next.with_filter(id_field, "{id}", false).with_filter(name_field, name, true)
  }

  Query { ..@by_id, filter: next.filter }
}

// The models that have a job or are ticked, even if the table hasn't been given any of their rows.
pub fn JobQuery.model_options(self, register: Register) -> List<FilterOption> {
  var offered = register.models
    .filter(
      model => @models.has(:found(model.id, model.name))
        or register.jobs.any(job => job.model == model.id)
    )
    .map(model => FilterOption { value: model.name, label: model.name })
  locale.sort_by(edit offered, it => it.label)
  offered
}

pub fn JobQuery.has_missing_model(self) -> Bool { @models.has(:missing) }

// With no name to filter on, the table would list every model's jobs.
pub fn JobQuery.has_only_missing_models(self) -> Bool {
  @has_missing_model() and @models.all(it => it is :missing)
}

// A view has no page, so that's left out.
pub fn JobQuery.is_same_view(self, other: JobQuery) -> Bool {
  (@by_id.search, @by_id.filter, @by_id.sort)
    == (other.by_id.search, other.by_id.filter, other.by_id.sort)
}
