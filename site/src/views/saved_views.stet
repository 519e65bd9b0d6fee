// The row of views above the jobs: a few that are always there, and any that the office has saved.
import icons { Icon }
import json { Json }
import storage
import extra/data_table { Query }
import widgets/menus
import ../office
import ./job_query { JobQuery }

data View { key name: Text, search: Text = "", filter: Text = "", sort: Text = "" }
data Views { all: List<View> }

Views is Json

const standard: List<View> = [
  View { name: "All jobs" },
  View {
    name: "Booked",
    filter: "verdict:uncovered,verdict:overdue,verdict:dependent,verdict:covered",
    sort: "day",
  },
  View { name: "Done without cover", filter: "verdict:irregular" },
]

live saved = storage.slot("views", Views { all: [] })

// `query` is what the table of jobs is showing. It's none on the screen of jobs at risk.
pub view SavedViews(query: JobQuery?) {
  <div class="views row" role="group" aria-label="Saved views">
    <span class="view">
      <a href="/at-risk" aria-current={if query is none { "page" }}>
        "Booked jobs at risk"
      </a>
    </span>
    for it in standard {
      <span class="view"><ViewLink shown={it} query={query}/></span>
    }
    for it in @saved.value.all {
      <span class="view">
        <ViewLink shown={it} query={query}/>
        <button class="plain" aria-label="Forget {it.name}" on.click={forget(it.name)}>
          <Icon name={icons.x}/>
        </button>
      </span>
    }
    if query is some(current) { <SaveView query={current}/> }
  </div>
}

view ViewLink(shown: View, query: JobQuery?) {
  linked = Query { search: shown.search, filter: shown.filter, sort: shown.sort }
  is_current = query is some(it) and it.is_same_view(JobQuery(linked, office.register))

  <a
    href="/jobs?search={shown.search}&filter={shown.filter}&sort={shown.sort}"
    aria-current={if is_current { "page" }}
  >
    {shown.name}
  </a>
}

view SaveView(query: JobQuery) {
  var name = ""

  fn submit() {
    Query { search, filter, sort, .. } = query.by_id
    added = View { name: @name.trim(), search, filter, sort }
    forget(added.name)
    @saved.change(it => it.all.push(added))
    @name = ""
    menus.close_popover()
  }

  <menus.Popover class="ghost small" popup_label="Name this view">
    view label() { <Icon name={icons.bookmark_plus}/>"Save this view" }
    <form on.submit={submit()}>
      <label>"View name" <input required pattern=`.*\S.*` autofocus value={edit @name}/></label>
      <button class="primary">
        if @saved.value.all.any(it => it.name == @name.trim()) {
          "Replace view"
        } else {
          "Save view"
        }
      </button>
    </form>
  </menus.Popover>
}

fn forget(name: Str) {
  @saved.change(views => views.all.retain(it => it.name != name))
}
