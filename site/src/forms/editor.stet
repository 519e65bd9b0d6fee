// The one form that's open, which any screen can ask for.
import router
import ../rules/changes { Change }
import ../rules/records {
  Certificate, Course, Installer, InstallerId, LimitChange, Model, ModelId, Route,
}
import ./certificate_form { CertificateForm }
import ./course_form { CourseForm }
import ./installer_form { InstallerForm }
import ./job_fields { JobFields }
import ./job_form { JobForm }
import ./limit_form { LimitForm }
import ./model_form { ModelForm }
import ./revision_form { RevisionForm }
import ./route_form { RouteForm }

// A form that's given no record adds one.
pub type Form =
  | job(JobFields)
  | installer(Installer?)
  | certificate(holder: InstallerId, existing: Certificate?)
  | course(Course?)
  | model(Model?)
  | route(model: ModelId, existing: Route?)
  | revision(model: ModelId, route: Route)
  | limit(model: ModelId, existing: LimitChange?)

var current: Form? = none

// This is each form's key, so that it always starts afresh.
var times_opened = 0

pub fn open(form: Form) {
  @current = form
  @times_opened += 1
}

pub fn close() { @current = none }

// Closes the form, and goes to the record's own screen if it has one, or away from one that's gone.
pub fn finish(change: Change) {
  match change {
    :save(:installer(it)) => router.push("/installers/{Int(it.id)}")
    :remove(:installer(_)) => router.replace("/installers")
    :save(:model(it)) => router.push("/models/{Int(it.id)}")
    :remove(:model(_)) => router.replace("/models")
    else => {}
  }

  close()
}

pub view Editor() {
  wanted = @current else return

  match wanted {
    :course(existing) => <CourseForm key={@times_opened} existing={existing}/>
    :model(existing) => <ModelForm key={@times_opened} existing={existing}/>
    :route(model, existing) => <RouteForm key={@times_opened} model={model} existing={existing}/>
    :revision(model, route) => <RevisionForm key={@times_opened} model={model} route={route}/>
    :limit(model, existing) => <LimitForm key={@times_opened} model={model} existing={existing}/>
    :installer(existing) => <InstallerForm key={@times_opened} existing={existing}/>
    :job(start) => <JobForm key={@times_opened} start={start}/>
    :certificate(holder, existing) => <CertificateForm
      key={@times_opened}
      holder={holder}
      existing={existing}
    />
  }
}
