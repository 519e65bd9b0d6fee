// The first screen: every installer against every model, on the chosen day.
import avatar { Avatar }
import fields
import extra/data_table
import ../calendar
import ../office
import ../rules/ledger { Ledger }
import ../rules/records { InstallerId, ModelId }
import ../rules/standing { Standing }
import ./backup { StorageNotice }
import ./date_bar { DateBar }
import ./first_steps { FirstSteps }
import ./frame { Frame }
import ./status_chip { StatusChip }

data Row { id: InstallerId, name: Text, team: Text }

Row is fields.Fields

view Board() at "/" in Frame {
  <title>"Board · Installer Register"</title>
  <main class="flow">
    <StorageNotice/>
    <header>
      <hgroup>
        <h1>"Who can fit what"</h1>
        <p>"Every approval is worked out from certificates and completed jobs."</p>
      </hgroup>
    </header>
    if office.register.installers.is_empty() or office.register.models.is_empty() {
      <FirstSteps/>
    } else {
      <Standings/>
    }
  </main>
}

view Standings() {
  // While a model is picked, the table only lists the people who are approved for it.
  var picked: ModelId? = none

  <DateBar/>
  <div class="models">
    for ledger in office.ledgers key ledger.model.id {
      is_picked = @picked == ledger.model.id
      <ModelTile
        ledger={ledger}
        aria-pressed={is_picked}
        data-tip={
          if is_picked { "List everyone again" } else { "List only who can fit this alone" }
        }
        on.click={@picked = if is_picked { none } else { ledger.model.id }}
      />
    }
  </div>
  <Matrix picked={@picked}/>
}

view ModelTile(ledger: Ledger, ...button) {
  live standings = ledger.installers.map(it => Standing(ledger.evidence(it.id), calendar.day))
  live approved = @standings.count(it => it.status == :approved)
  live ending = @standings.count(it => it.ends_soon())
  live training = @standings.count(it => it.status == :training)

  <button class="plain tile" ...>
    <span class="name">{ledger.model.name}</span>
    <span class="count"><b>"{@approved}"</b>" approved"</span>
    <span class="notes">
      if @approved == 0 { <span class="badge danger">"No cover"</span> }
      if @approved == 1 { <span class="badge warning">"No backup"</span> }
      if @ending > 0 { <span class="badge warning">"{@ending} ending soon"</span> }
      if @training > 0 { <span class="badge primary">"{@training} in training"</span> }
    </span>
  </button>
}

view Matrix(picked: ModelId?) {
  live rows = office.register.installers
    .filter(it => not it.has_left_by(calendar.day))
    .filter(
      it => office.ledgers.all(
        ledger => picked != ledger.model.id or ledger.is_approved(it.id, calendar.day)
      )
    )
    .map(it => Row { id: it.id, name: it.name, team: it.team })
  live columns = [
    data_table.column("name", "Installer"),
    data_table.column("team", "Team", filter: true, cell_class: "card-top"),
  ] + office.register.models.map(it => data_table.column("model-{it.id}", it.name, has_data: false))
  live table = data_table.table(@rows, row => "{row.id}", @columns, default_sort: "name")

  <div class="stack">
    <data_table.DataTable
      table={@table}
      label="Installers"
      class="matrix pin-first"
      empty="Nobody is approved on this date."
    >
      view cell(row, field) {
        match field {
          "name" => <a class="row-link person" href="/installers/{Int(row.id)}">
            <Avatar name={row.name} aria-hidden="true"/><span class="who">{row.name}</span>
          </a>
          "team" => <span class="muted">{row.team}</span>
          else => <ModelCell person={row.id} field={field}/>
        }
      }
    </data_table.DataTable>
  </div>
}

view ModelCell(person: InstallerId, field: Str) {
  ledger = office.ledgers.first_where(it => "model-{it.model.id}" == field) else return

  if office.register.installer(person) is none { return }

  <StatusChip standing={Standing(ledger.evidence(person), calendar.day)}/>
}
