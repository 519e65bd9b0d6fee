// The list of models, and each one's routes and lineage beside it.
import icons { Icon }
import router
import ../office
import ../rules/findings { ledger_for }
import ../rules/records { Model, ModelId, Route }
import ../words
import ./date_bar { DateBar }
import ./frame { Frame }
import ./lineage_chart { LineageChart }

pub view Models(children: view()) in Frame {
  <main class="split">
    <section>
      <header><h2>"Models"</h2></header>
      <ul class="list">
        for model in office.register.models {
          is_open = router.segments().get(1) == "{model.id}"
          <li>
            <a href="/models/{Int(model.id)}" aria-current={if is_open { "page" }}>
              <div>{model.name}<small>{model.description}</small></div>
            </a>
          </li>
        }
      </ul>
    </section>
    children()
  </main>
}

view NoModelOpen() at "/models" in Models {
  <title>"Models · Installer Register"</title>
  <div class="empty wide-only">
    <Icon name={icons.plug_zap}/>
    <p>"Open a model to see its routes to approval, and who trained whom."</p>
  </div>
}

view ModelScreen(id: Int) at "/models/{id}" in Models {
  if office.register.model(ModelId(id)) is some(model) {
    <title>"{model.name} · Installer Register"</title>
    <Pane model={model}/>
  } else {
    <article><p class="empty">"That model isn't in the register."</p></article>
  }
}

view Pane(model: Model) {
  <article>
    <header class="row">
      <hgroup>
        <h1>{model.name}</h1>
        <p>
          if model.practice_days is some(days) {
            "Approval lapses after {days.with_noun("day", "days")} without practice."
          } else {
            "Approval doesn't lapse for lack of practice."
          }
        </p>
      </hgroup>
    </header>
    <div class="row"><h2>"Routes to approval"</h2></div>
    if model.routes.is_empty() {
      <p class="alert warning">"Nobody can be approved for this model until it has a route."</p>
    }
    <div class="routes">
      for route in model.routes { <RouteCard route={route}/> }
    </div>
    <hgroup class="lineage">
      <h2>"Who trained whom"</h2>
      <p>
        "Each upright line joins a supervisor to a trainee on the day of a job. A dashed red one doesn't count."
      </p>
    </hgroup>
    <DateBar/>
    <LineageChart ledger={ledger_for(office.ledgers, model.id)}/>
  </article>
}

view RouteCard(route: Route) {
  <div class="card">
    <div class="row"><h3>{route.name}</h3></div>
    <ul>
      for course in route.courses {
        <li><Icon name={icons.award}/>{words.course(office.register, course)}</li>
      }
      if route.supervised_jobs > 0 {
        <li>
          <Icon name={icons.wrench}/>
          {route.supervised_jobs.with_noun("supervised job", "supervised jobs")}
        </li>
      }
    </ul>
  </div>
}
