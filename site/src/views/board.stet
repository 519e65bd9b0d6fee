// The first screen: every installer against every model, on the chosen day.
import avatar { Avatar }
import fields
import extra/data_table
import ../calendar
import ../office
import ../rules/ledger { Ledger }
import ../rules/records { InstallerId, ModelId }
import ../rules/standing { Standing }
import ./date_bar { DateBar }
import ./frame { Frame }
import ./status_chip { StatusChip }

data Row { id: InstallerId, name: Text, team: Text }

Row is fields.Fields

view Board() at "/" in Frame {
  // While a model is picked, the table only lists the people who are approved for it.
  var picked: ModelId? = none

  <title>"Board · Installer Register"</title>
  <main class="flow">
    <header>
      <hgroup>
        <h1>"Who can fit what"</h1>
        <p>
          "Worked out from certificates and completed jobs. Pick a model to see who can fit it alone."
        </p>
      </hgroup>
    </header>
    <DateBar/>
    <div class="models">
      for ledger in office.ledgers key ledger.model.id {
        is_picked = @picked == ledger.model.id
        <ModelTile
          ledger={ledger}
          aria-pressed={is_picked}
          on.click={@picked = if is_picked { none } else { ledger.model.id }}
        />
      }
    </div>
    <Matrix picked={@picked}/>
  </main>
}

view ModelTile(ledger: Ledger, ...button) {
  live standings = ledger.installers.map(it => Standing(ledger.evidence(it), calendar.day))
  live approved = @standings.count(it => it.status == :approved)
  live ending = @standings.count(it => it.ends_soon())
  live training = @standings.count(it => it.status == :training)

  <button class="plain tile" ...>
    <span class="name">{ledger.model.name}</span>
    <span class="count"><b>"{@approved}"</b>" approved"</span>
    <span class="notes">
      if @approved == 0 { <span class="badge danger">"No cover"</span> }
      if @approved == 1 { <span class="badge warning">"No backup"</span> }
      if @ending > 0 { <span class="badge warning">"{@ending} ending soon"</span> }
      if @training > 0 { <span class="badge primary">"{@training} in training"</span> }
    </span>
  </button>
}

view Matrix(picked: ModelId?) {
  live rows = office.register.installers
    .filter(
      it => office.ledgers.all(
        ledger => picked != ledger.model.id or ledger.is_approved(it.id, calendar.day)
      )
    )
    .map(it => Row { id: it.id, name: it.name, team: it.team })
  live columns = [
    data_table.column("name", "Installer"),
    data_table.column("team", "Team", filter: true, cell_class: "card-top"),
  ] + office.register.models.map(it => data_table.column("model-{it.id}", it.name, has_data: false))
  live table = data_table.table(@rows, row => "{row.id}", @columns, default_sort: "name")

  <div class="stack">
    <data_table.DataTable
      table={@table}
      label="Installers"
      class="matrix"
      empty="Nobody is approved for this model on this date."
    >
      view cell(row, field) {
        match field {
          "name" => <a class="row-link person" href="/installers/{Int(row.id)}">
            <Avatar name={row.name} aria-hidden="true"/><span class="who">{row.name}</span>
          </a>
          "team" => <span class="muted">{row.team}</span>
          else => <ModelCell person={row.id} field={field}/>
        }
      }
    </data_table.DataTable>
  </div>
}

view ModelCell(person: InstallerId, field: Str) {
  ledger = office.ledgers.first_where(it => "model-{it.model.id}" == field) else return
  installer = office.register.installer(person) else return

  <StatusChip standing={Standing(ledger.evidence(installer), calendar.day)}/>
}
