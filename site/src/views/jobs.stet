// Every job, booked or completed. The table's search and filters are kept in the address.
import icons { Icon }
import extra/data_table { Query }
import ../forms/editor
import ../forms/job_form
import ../office
import ../words
import ./frame { Frame }
import ./job_query { JobQuery }
import ./job_table { JobCell, JobRow }
import ./saved_views { SavedViews }

view Jobs(
  edit search: Text = "",
  edit filter: Text = "",
  edit sort: Text = "",
  edit page: Int = 1,
  edit page_size: Int = 25,
) at "/jobs" in Frame {
  live address = Query {
    search: @search,
    filter: @filter,
    sort: @sort,
    page: @page,
    page_size: @page_size,
  }

  live query = JobQuery(@address, office.register)
  live rows = office.register.jobs.map(job => JobRow(office.register, office.findings, job))

  // The table finds each word of a search by itself, so "2 Mar 2027" would find 12 March too.
  live day = words.read_date(@search)
  live shown: List<JobRow> = if @query.has_only_missing_models() {
    []
  } else {
    @rows.filter(row => @day is none or @day == row.day)
  }

  live table = data_table.table(
    @shown,
    row => "{row.id}",
    job_table.columns(models: @query.model_options(office.register)),
    @query.for_table(),
    default_sort: "-day",
    own_filters: [job_query.id_field],
    on.query: (@search, @filter, @sort, @page, @page_size) =
      JobQuery(value, office.register).by_id.parts(),
  )

  <title>"Jobs · Installer Register"</title>
  <main class="flow">
    <header>
      <hgroup>
        <h1>"Jobs"</h1>
        <p>"A job is covered if its supervisor, or else every fitter, is approved on its day."</p>
      </hgroup>
      <button class="primary" on.click={editor.open(:job(job_form.blank()))}>
        <Icon name={icons.plus}/>"Add job"
      </button>
    </header>
    <SavedViews query={@query}/>
    if @query.has_missing_model() {
      <p class="alert warning" role="alert">
        "A model that this view filters on can't be found in the register."
      </p>
    }
    <data_table.DataTable table={@table} label="All jobs" empty="No jobs yet." cell={JobCell}/>
  </main>
}
