import messages
import ./rules/fixtures { add_job, ann, assessment, basics, ben, certify, day, small_firm }
import ./rules/plain { Diary }
import ./rules/random_firms { random_firm }

with Intl = messages.English {}

test "the reasons for a job's problem name just the people who cause it" (seed: u32) {
  firm = random_firm(seed)
  found = Findings(firm, random_firms.today)
  (recorded, forecast) = (Diary(firm), Diary(firm, counts_bookings: true))
  for at, verdict in plain.verdicts(firm) {
    job = firm.jobs[at]
    said = for_job(firm, found, job).join(" ")
    expect said.is_empty() == (verdict is :done | :covered)

    diary = if verdict == :irregular { recorded } else { forecast }
    is_supervised =
      job.supervisor is some(it) and diary.on(job.model, it, job.day).status == :approved
    for person in firm.installers {
      status = diary.on(job.model, person.id, job.day).status
      is_cause = match verdict {
        :irregular | :uncovered => status == :left or (status != :approved and not is_supervised)
        :dependent =>
          status == :approved and recorded.on(job.model, person.id, job.day).status != :approved
        :done | :covered | :overdue => false
      }

      expect said.contains(person.name) == (job.involves(person.id) and is_cause)
    }
  }
}

test "no reason changes when the certificates that are issued after today are deleted" (seed: u32) {
  firm = random_firm(seed)
  var pruned = copy firm
  for edit installer in pruned.installers {
    installer.certificates.retain(it => it.issued <= random_firms.today)
  }

  (found, expected) = (Findings(firm, random_firms.today), Findings(pruned, random_firms.today))
  for job in firm.jobs {
    expect for_job(firm, found, job) == for_job(pruned, expected, job)
  }
}

test "an expiry names the certificate that ran out, and not a course that was never taken" {
  var firm = small_firm()
  certify(edit firm, ann, assessment, "2027-01-01")
  certify(edit firm, ben, basics, "2027-01-01", expires: "2027-03-01")
  for date in ["2027-01-05", "2027-01-10"] { add_job(edit firm, date, [ben], supervisor: ann) }
  add_job(edit firm, "2027-03-02", [ben], is_done: false)
  expect for_job(firm, Findings(firm, day("2027-03-01")), firm.jobs[2])
    == ["Ben's Basics certificate will have expired."]
}
