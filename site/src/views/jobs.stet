// Every job, booked or completed. The table's search and filters are kept in the address.
import icons { Icon }
import extra/data_table { Query }
import ../forms/editor
import ../forms/job_form
import ../office
import ./frame { Frame }
import ./job_table { JobCell, JobRow }
import ./saved_views { SavedViews }

view Jobs(
  edit search: Text = "",
  edit filter: Text = "",
  edit sort: Text = "",
  edit page: Int = 1,
  edit page_size: Int = 25,
) at "/jobs" in Frame {
  live query = Query {
    search: @search,
    filter: @filter,
    sort: @sort,
    page: @page,
    page_size: @page_size,
  }

  live rows = office.register.jobs.map(job => JobRow(office.register, office.findings, job))
  live table = data_table.table(
    @rows,
    row => "{row.id}",
    job_table.columns(),
    @query,
    default_sort: "-day",
    on.query: (@search, @filter, @sort, @page, @page_size) = value.parts(),
  )

  <title>"Jobs · Installer Register"</title>
  <main class="flow">
    <header>
      <hgroup>
        <h1>"Jobs"</h1>
        <p>"A job is covered if its supervisor, or else every fitter, is approved on its day."</p>
      </hgroup>
      <button class="primary" on.click={editor.open(:job(job_form.blank()))}>
        <Icon name={icons.plus}/>"Add job"
      </button>
    </header>
    <SavedViews query={@query}/>
    <data_table.DataTable table={@table} label="All jobs" empty="No jobs yet." cell={JobCell}/>
  </main>
}
