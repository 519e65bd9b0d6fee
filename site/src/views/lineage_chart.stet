import ../calendar
import ../lanes { Scale }
import ../lineage { Lineage, Link }
import ../office
import ../rules/ledger { Ledger }
import ../words
import ./chart { Chart }

pub view LineageChart(ledger: Ledger) {
  live scale = Scale(calendar.today, calendar.day)
  live jobs = office.register.jobs.filter(job => if calendar.is_forecast {
    job.is_in_forecast(calendar.today)
  } else {
    job.is_completed(calendar.today)
  })

  live lineage = Lineage(ledger, @jobs, @scale)

  if @lineage.lanes.is_empty() {
    <p class="empty">"Nobody has begun on this model."</p>
    return
  }
  <Chart lanes={@lineage.lanes} scale={@scale} label="Who trained whom">
    for at, link in @lineage.links key at {
      (supervisor, trainee) =
        (@lineage.lanes[link.supervisor].label, @lineage.lanes[link.trainee].label)
      text = "{supervisor} supervised {trainee} on {words.date(link.day)}. {outcome(link)}"
      <span
        class="supervision"
        class.is-void={not link.counts}
        role="img"
        aria-label={text}
        data-tip={text}
        style.left="{@scale.percent(link.day)}%"
        style.top="{2 * min(link.supervisor, link.trainee) + 1}rem"
        style.height="{2 * (link.supervisor - link.trainee).abs()}rem"
      ></span>
    }
  </Chart>
}

fn outcome(link: Link) -> Text {
  if link.repeats is some(original) {
    return "It adds nothing, since {words.job(office.register, original)} counts."
  }

  if link.counts { "It counts." } else { "It doesn't count." }
}
