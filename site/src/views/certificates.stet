// One installer's certificates.
import fields
import icons { Icon }
import extra/data_table
import ../calendar
import ../forms/editor
import ../office
import ../rules/days { Day }
import ../rules/records { Certificate, Installer }
import ../words
import ./edit_button { EditButton }

data Row { course: Text, issued: Day, expires: Day?, certificate: Certificate }

Row is fields.Fields

pub view Certificates(installer: Installer) {
  live rows = installer.certificates.map(it => Row {
    course: words.course(office.register, it.course),
    issued: it.issued,
    expires: it.expires,
    certificate: it,
  })

  live columns = [
    data_table.column("course", "Course"),
    data_table.column("certificate.reference", "Number"),
    data_table.column("issued", "Issued on"),
    data_table.column("expires", "Last valid day"),
    data_table.actions_column("Actions"),
  ]
  live table =
    data_table.table(@rows, row => "{row.certificate.id}", @columns, default_sort: "-issued")

  <data_table.Table table={@table} label="Certificates held" empty="No certificates yet.">
    view cell(row, field) {
      match field {
        "issued" => "{words.date(row.issued)}"
        "expires" => <Expiry certificate={row.certificate}/>
        "actions" => <EditButton
          aria-label="Correct {row.course}"
          on.click={editor.open(:certificate(installer.id, row.certificate))}
        />
        else => "{@table.cell_text(row, field)}"
      }
    }
  </data_table.Table>
  if @table.page_count > 1 { <data_table.Footer table={@table}/> }
  <div class="row">
    <button on.click={editor.open(:certificate(installer.id, none))}>
      <Icon name={icons.plus}/>"Add certificate"
    </button>
    <small class="muted">
      "For a renewal, add a new certificate and keep the old one, since past jobs rest on it."
    </small>
  </div>
}

view Expiry(certificate: Certificate) {
  if certificate.expires is some(last) {
    "{words.date(last)} "
    if last < calendar.day { <span class="badge danger">"Expired"</span> }
  } else {
    <span class="muted">"Never expires"</span>
  }
}
