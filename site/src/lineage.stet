// Who trained whom on one model: a lane for each person, and a link for each supervised job.
import ./lanes { Lane, Scale }
import ./rules/days { Day }
import ./rules/ledger { Ledger }
import ./rules/records { Job, JobId }
import ./rules/standing

// `supervisor` and `trainee` are positions among the lanes.
pub data Link { day: Day, supervisor: Int, trainee: Int, counts: Bool, repeats: JobId? }

pub data Lineage { lanes: List<Lane>, links: List<Link> }

// `jobs` are those that the ledger was made from. People are in the order that they began, so
// training mostly runs down the page.
pub fn Lineage.new(ledger: Ledger, jobs: [Job], scale: Scale) -> Lineage {
  shown = jobs.filter(
    job => job.model == ledger.model.id and job.supervisor is not none and scale.has(job.day)
  )
  people = ledger.installers
    .map(
      it => (
        it.id,
        Lane(it.name, ledger.evidence(it.id), scale),
        standing.timeline(ledger.evidence(it.id)).first()?.day else scale.last,
      )
    )
    .filter(((id, lane, _)) => not lane.bars.is_empty() or shown.any(job => job.involves(id)))
    .sorted_by(((_, _, began)) => began)
  ids = people.map(((id, _, _)) => id)

  var links = List<Link>()
  for job in shown {
    supervisor = ids.find_where(id => id == job.supervisor) else panic("the whole crew has lanes")
    for fitter in job.fitters {
      trainee = ids.find(fitter) else panic("the whole crew has lanes")
      credit = ledger.credit_for(job, fitter)
      links.push(Link {
        day: job.day,
        supervisor,
        trainee,
        counts: credit is some(it) and it.counts_toward_routes(),
        repeats: credit?.repeat?.original,
      })
    }
  }

  Lineage { lanes: people.map(((_, lane, _)) => copy lane), links }
}
