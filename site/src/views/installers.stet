// The list of installers, and each one's pane beside it.
import avatar { Avatar }
import icons { Icon }
import router
import widgets/tabs
import ../calendar
import ../forms/editor
import ../lanes { Lane, Scale }
import ../office
import ../rules/findings
import ../rules/records { Installer, InstallerId }
import ../rules/standing { Standing }
import ../words
import ./certificates { Certificates }
import ./chart { Chart }
import ./cutoff_notices { CutoffNotices }
import ./date_bar { DateBar }
import ./frame { Frame }
import ./installer_jobs { InstallerJobs }
import ./next_approval { NextApproval }
import ./route_notes { JobDeadline, KeptBadge }
import ./route_steps { RouteSteps }
import ./status_chip { StatusChip }

view Installers(children: view()) in Frame {
  <main class="split">
    <section>
      <header>
        <h2>"Installers"</h2>
        <button class="small" aria-label="Add installer" on.click={editor.open(:installer(none))}>
          <Icon name={icons.plus}/>"Add"
        </button>
      </header>
      if calendar.day != calendar.today {
        <p class="as-of">
          "Standing on " <b>{words.date(calendar.day)}</b>
          if calendar.is_forecast { ", with bookings counted" }
        </p>
      }
      <ul class="list">
        for installer in office.installers_by_name {
          approvals = office.ledgers.count(it => it.is_approved(installer.id, calendar.day))
          is_open = router.segments().get(1) == "{installer.id}"
          <li>
            <a href="/installers/{Int(installer.id)}" aria-current={if is_open { "page" }}>
              <Avatar name={installer.name} aria-hidden="true"/>
              <div>
                {installer.name}
                <small>
                  if installer.has_left_by(calendar.day) {
                    "Left the firm"
                  } else {
                    {approvals.with_noun("approval", "approvals")}
                  }
                </small>
              </div>
            </a>
          </li>
        }
      </ul>
    </section>
    children()
  </main>
}

view NobodyOpen() at "/installers" in Installers {
  <title>"Installers · Installer Register"</title>
  <div class="empty wide-only">
    <Icon name={icons.users}/>
    <p>"Open an installer to see what they may fit, and what they still need."</p>
  </div>
}

view InstallerScreen(id: Int) at "/installers/{id}" in Installers {
  if office.register.installer(InstallerId(id)) is some(installer) {
    <title>"{installer.name} · Installer Register"</title>
    <Pane installer={installer}/>
  } else {
    <article><p class="empty">"That installer isn't in the register."</p></article>
  }
}

table Tab      | label: Str {
  standing     | "Standing"
  certificates | "Certificates"
  jobs         | "Jobs"
}

view Pane(installer: Installer) {
  var tab = Tab.standing
  live standings = findings.standings(office.ledgers, installer.id, calendar.day)

  <article>
    <header class="row">
      <Avatar name={installer.name} class="portrait" aria-hidden="true"/>
      <hgroup>
        <h1>{installer.name}</h1>
        <p class="row">
          {installer.team}
          if installer.last_day is some(last) {
            <span class="badge">"Last day {words.date(last)}"</span>
          }
        </p>
      </hgroup>
      <button class="end" on.click={editor.open(:installer(installer))}>"Edit details"</button>
    </header>
    <DateBar/>
    <CutoffNotices person={installer.id}/>
    if standing.next_approval(@standings) is some(next) {
      <NextApproval installer={installer} next={next}/>
    } else if not @standings.is_empty() and @standings.all(it => it.status == :approved) {
      <p class="alert success">"{installer.name} is approved for every model."</p>
    }
    <tabs.Tabs
      id="pane"
      aria-label="Records"
      items={Tab.all}
      selected={@tab}
      on.select={@tab = value}
    >
      view label(it) { {it.label} }
    </tabs.Tabs>
    <tabs.Panel id="pane" class="stack">
      match @tab {
        :standing => {
          <Timeline installer={installer}/>
          <Routes installer={installer} standings={@standings}/>
        }
        :certificates => <Certificates installer={installer}/>
        :jobs => <InstallerJobs person={installer.id}/>
      }
    </tabs.Panel>
  </article>
}

view Timeline(installer: Installer) {
  live scale = Scale(calendar.today, calendar.day)
  live each_model = office.ledgers.map(it => Lane(it.model.name, it.evidence(installer.id), @scale))

  <Chart lanes={@each_model} scale={@scale} label="Standing over time"/>
}

view Routes(installer: Installer, standings: [Standing]) {
  <div>
    for it in standings {
      kept = it.routes.count(progress => progress.route.has_closed_by(it.day))
      <details>
        <summary>
          <span class="model">
            {words.model(office.register, it.model)}" "
            <small class="muted">
              {it.routes.size.with_noun("route", "routes")}
              if kept > 0 { ", {kept} kept" }
            </small>
          </span>
          <StatusChip standing={it}/>
        </summary>
        <div class="columns">
          for progress in it.routes key progress.route.id {
            <div>
              <h3 class="row">
                {progress.route.name}" "<KeptBadge progress={progress} day={it.day}/>
              </h3>
              <RouteSteps installer={installer} progress={progress}/>
              <JobDeadline progress={progress} day={it.day}/>
            </div>
          }
        </div>
      </details>
    }
  </div>
}
