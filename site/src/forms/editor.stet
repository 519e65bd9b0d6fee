// The one form that's open, which any screen can ask for.
import ../rules/records { Certificate, InstallerId }
import ./certificate_form { CertificateForm }
import ./job_fields { JobFields }
import ./job_form { JobForm }

// A form that's given no record adds one.
pub type Form = job(JobFields) | certificate(holder: InstallerId, existing: Certificate?)

var current: Form? = none

// This is each form's key, so that it always starts afresh.
var times_opened = 0

pub fn open(form: Form) {
  @current = form
  @times_opened += 1
}

pub fn close() { @current = none }

pub view Editor() {
  wanted = @current else return

  match wanted {
    :job(start) => <JobForm key={@times_opened} start={start}/>
    :certificate(holder, existing) => <CertificateForm
      key={@times_opened}
      holder={holder}
      existing={existing}
    />
  }
}
