// The list of models, and each one's routes and lineage beside it.
import icons { Icon }
import router
import ../calendar
import ../forms/editor
import ../office
import ../rules/days { Day }
import ../rules/findings { ledger_for }
import ../rules/records { Model, ModelId, Register, Route }
import ../words
import ./date_bar { DateBar }
import ./edit_button { EditButton }
import ./frame { Frame }
import ./limits { Limits }
import ./lineage_chart { LineageChart }
import ./phase { Phase, PhaseBadge }

view Models(children: view()) in Frame {
  <main class="split">
    <section>
      <header>
        <h2>"Models"</h2>
        <button class="small" aria-label="Add model" on.click={editor.open(:model(none))}>
          <Icon name={icons.plus}/>"Add"
        </button>
      </header>
      <ul class="list">
        for model in office.register.models {
          is_open = router.segments().get(1) == "{model.id}"
          <li>
            <a href="/models/{Int(model.id)}" aria-current={if is_open { "page" }}>
              <div>{model.name}<small>{model.description}</small></div>
            </a>
          </li>
        }
      </ul>
    </section>
    children()
  </main>
}

view NoModelOpen() at "/models" in Models {
  <title>"Models · Installer Register"</title>
  <div class="empty wide-only">
    <Icon name={icons.plug_zap}/>
    <p>"Open a model to see its routes to approval, and who trained whom."</p>
  </div>
}

view ModelScreen(id: Int) at "/models/{id}" in Models {
  if office.register.model(ModelId(id)) is some(model) {
    <title>"{model.name} · Installer Register"</title>
    <Pane model={model}/>
  } else {
    <article><p class="empty">"That model isn't in the register."</p></article>
  }
}

view Pane(model: Model) {
  <article>
    <header class="row">
      <hgroup>
        <h1>{model.name}</h1>
        <p>
          if model.limit_on(calendar.today) is some(days) {
            "Approval lapses after {days.with_noun("day", "days")} without practice."
          } else {
            "Approval doesn't lapse for lack of practice."
          }
        </p>
      </hgroup>
      <button class="end" on.click={editor.open(:model(model))}>"Edit details"</button>
    </header>
    <Routes model={model}/>
    <Limits model={model}/>
    <hgroup class="lineage">
      <h2>"Who trained whom"</h2>
      <p>
        "Each upright line joins a supervisor to a trainee on the day of a job. A dashed red one doesn't count."
      </p>
    </hgroup>
    <DateBar/>
    <LineageChart ledger={ledger_for(office.ledgers, model.id)}/>
  </article>
}

view Routes(model: Model) {
  live approved = ledger_for(office.findings.recorded, model.id).approved_on(calendar.today)

  <div class="row">
    <h2>"Routes to approval"</h2>
    <button class="small end" on.click={editor.open(:route(model.id, none))}>
      <Icon name={icons.plus}/>"Add route"
    </button>
  </div>
  if @approved.is_empty() and not has_first_route(office.register, model, calendar.today) {
    <p class="alert warning">
      "Nobody can be the first to be approved, so nobody can supervise. Add a route with a hands-on course and no supervised jobs."
    </p>
  }
  <div class="routes">
    for route in model.routes.sorted_by(it => Int(phase_of(it, calendar.today))) {
      <RouteCard model={model.id} route={route}/>
    }
  </div>
}

fn phase_of(route: Route, today: Day) -> Phase { Phase(route.first_day, route.last_day, today) }

// Whether there's a route that can be finished without a supervisor, today or later.
fn has_first_route(register: Register, model: Model, today: Day) -> Bool {
  model.routes.any(route => {
    starts = [today, route.first_day else today] + model.limit_changes.map(it => it.from)
    days = starts.filter(day => day >= today and route.is_open_on(day))
    gives_practice = register.courses.any(it => it.is_hands_on and route.courses.has(it.id))
    route.supervised_jobs == 0 and days.any(day => gives_practice or model.limit_on(day) is none)
  })
}

view RouteCard(model: ModelId, route: Route) {
  name = "{route.name}{words.route_dates(route)}"
  dates = words.period(route.first_day, route.last_day)

  <div class="card">
    <div class="row">
      <h3>{route.name}</h3>
      <EditButton aria-label="Edit {name}" on.click={editor.open(:route(model, route))}/>
    </div>
    <p class="dates">
      <PhaseBadge phase={phase_of(route, calendar.today)}/>" "
      if dates.is_empty() { "Always open" } else { "Open {dates}" }
      if route.last_day is not none {
        match route.keeping {
          :for_good => ", then kept for good"
          :through(end) => ", then kept through {words.date(end)}"
          :not_at_all => ", and not kept"
        }
      }
    </p>
    <ul>
      for course in route.courses {
        <li><Icon name={icons.award}/>{words.course(office.register, course)}</li>
      }
      if route.supervised_jobs > 0 {
        <li>
          <Icon name={icons.wrench}/>
          {route.supervised_jobs.with_noun("supervised job", "supervised jobs")}
        </li>
      }
    </ul>
    if route.last_day is none {
      <button
        class="small revise"
        aria-label="Change from a date: {name}"
        on.click={editor.open(:revision(model, route))}
      >
        "Change from a date"
      </button>
    }
  </div>
}
