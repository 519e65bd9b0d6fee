import messages
import ./rules/fixtures {
  add_job, ann, assessment, basics, ben, cal, certify, change_limit, day, small_firm,
}
import ./rules/plain { Diary }
import ./rules/random_firms { all_days, random_firm, today }

with Intl = messages.English {}

// Ann trained Ben, who trained Cal, who has a job booked.
fn chain() -> Register {
  var firm = small_firm()
  certify(edit firm, ann, assessment, "2027-01-01")
  certify(edit firm, ben, basics, "2027-01-01")
  certify(edit firm, cal, basics, "2027-01-01")
  for date in ["2027-01-05", "2027-01-10"] { add_job(edit firm, date, [ben], supervisor: ann) }
  for date in ["2027-01-15", "2027-01-20"] { add_job(edit firm, date, [cal], supervisor: ben) }
  add_job(edit firm, "2027-02-05", [cal], is_done: false)
  firm
}

fn lines(before: Register, after: Register) -> List<Text> {
  between(before, Findings(before, day("2027-01-31")), after)
    .map(it => "{it.tone}: {it.subject}: {it.detail}")
}

test "correcting a certificate reaches everyone down the chain, and so does putting it back" {
  var corrected = chain()
  corrected.installers[0].certificates[0].issued = day("2027-01-06")
  expect lines(chain(), corrected) == [
    "loss: Ann, Volt: 5 days of approval lost",
    "loss: Ben, Volt: Approved → In training · 21 days of approval lost · 1 supervised job lost",
    "loss: Cal, Volt: Approved → Not approved · 11 days of approval lost · 2 supervised jobs lost",
    "loss: J5: Not covered",
    "loss: J1, J3, and J4: Done without cover",
  ]
  expect lines(corrected, chain())[2..] == [
    "gain: Cal, Volt: Not approved → Approved · 11 days of approval gained · 2 supervised jobs gained",
    "gain: J5: Covered",
    "gain: J1, J3, and J4: Done",
  ]
}

test "an expiry that comes after the training leaves the trainees alone" {
  var corrected = chain()
  corrected.installers[0].certificates[0].expires = day("2027-02-10")
  expect lines(chain(), corrected) == ["loss: Ann, Volt: Now approved until Feb 10, 2027"]
  expect lines(chain(), chain()).is_empty()
}

test "a change to an approval that only begins tomorrow is reported" {
  var without_course = small_firm()
  certify(edit without_course, ann, assessment, "2027-01-01")
  for date in ["2027-01-05", "2027-01-31"] {
    add_job(edit without_course, date, [ben], supervisor: ann)
  }

  var with_course = copy without_course
  certify(edit with_course, ben, basics, "2027-01-01")
  expect lines(without_course, with_course) == ["gain: Ben, Volt: Approved from Feb 1, 2027"]
  expect lines(with_course, without_course) == ["loss: Ben, Volt: Won't be approved on Feb 1, 2027"]
}

test "cutting short an approval that only begins tomorrow is a loss" {
  var firm = small_firm()
  certify(edit firm, ann, assessment, "2027-01-01")
  certify(edit firm, ben, basics, "2027-01-01")
  for date in ["2027-01-05", "2027-01-31"] { add_job(edit firm, date, [ben], supervisor: ann) }
  var corrected = copy firm
  corrected.installers[1].certificates[0].expires = day("2027-02-03")
  expect lines(firm, corrected) == ["loss: Ben, Volt: Now approved until Feb 3, 2027"]
  expect lines(corrected, firm) == ["gain: Ben, Volt: Now approved until May 11, 2027"]
}

test "lifting a practice limit is a gain, and setting one is a loss" {
  var limited = small_firm()
  certify(edit limited, ann, assessment, "2027-01-01")
  var unlimited = copy limited
  unlimited.models[0].practice_days = none
  expect lines(limited, unlimited) == ["gain: Ann, Volt: Now approved with no end date"]
  expect lines(unlimited, limited) == ["loss: Ann, Volt: Now approved until Apr 11, 2027"]
}

test "deleting an approved installer, or their model, is reported" {
  var firm = small_firm()
  certify(edit firm, ann, assessment, "2027-01-01")
  for smaller in [Register { ..firm, models: [] }, Register { ..firm, installers: [] }] {
    expect lines(firm, smaller) == ["loss: Ann, Volt: Approval removed"]
  }
}

test "losing any day of approval, past or to come, is shown as a loss, and no line is blank" (
  seed: u32,
) {
  firm = random_firm(seed)
  changed = random_firms.corrected(firm, seed)
  shown = between(firm, Findings(firm, today), changed)
  expect shown.all(it => not it.detail.is_blank())
  (before, after) = (Diary(firm), Diary(changed))
  for model in firm.models {
    for person in firm.installers {
      has_lost = all_days.any(
        date => before.on(model.id, person.id, date).status == :approved
          and after.on(model.id, person.id, date).status != :approved
      )
      if has_lost {
        expect shown.any(it => it.subject == "{person.name}, {model.name}" and it.tone == :loss)
      }
    }
  }
}

test "deleting someone whose approval has lapsed isn't said to change no approval" {
  var firm = small_firm()
  certify(edit firm, ann, assessment, "2026-01-01")
  expect lines(firm, Register { ..firm, installers: [] }) == ["loss: Ann, Volt: Approval removed"]
}

test "a deletion lists just the approvals that it erases, whenever they held" (seed: u32) {
  // Only an installer or a model that no job names can be deleted.
  drawn = random_firm(seed)
  (leaver, retired) = (drawn.installers[0].id, drawn.models[0].id)
  jobs = drawn.jobs.filter(job => not job.involves(leaver) and job.model != retired)
  firm = Register { ..drawn, jobs }
  diary = Diary(firm)
  for smaller in [
    Register { ..firm, installers: firm.installers[1..] },
    Register { ..firm, models: firm.models[1..] },
  ] {
    var erased = List<Text>()
    for model in firm.models {
      for person in firm.installers {
        is_gone = not smaller.models.has(model) or not smaller.installers.has(person)
        if is_gone and all_days.any(it => diary.on(model.id, person.id, it).status == :approved) {
          erased.push("loss: {person.name}, {model.name}")
        }
      }
    }

    shown = between(firm, Findings(firm, today), smaller)
    expect shown.map(it => "{it.tone}: {it.subject}") == erased
  }
}

// Ann lapsed on 12 October, and a limit of 300 days would keep her until 29 April.
fn with_longer_limit(from: Str?) -> Register {
  var firm = small_firm()
  certify(edit firm, ann, assessment, "2026-07-03")
  if from is some(date) { change_limit(edit firm, date, 300) }
  firm
}

test "an approval that a coming change would begin, put off or call off is reported" {
  (unchanged, sooner, later) =
    (with_longer_limit(none), with_longer_limit("2027-03-07"), with_longer_limit("2027-03-08"))
  expect lines(unchanged, sooner)
    == ["gain: Ann, Volt: Approved from Mar 7, 2027 until Apr 29, 2027"]
  expect lines(sooner, later) == [
    "loss: Ann, Volt: Won't be approved on Mar 7, 2027 · Approved from Mar 8, 2027 until Apr 29, 2027",
  ]
  expect lines(sooner, unchanged) == ["loss: Ann, Volt: Won't be approved on Mar 7, 2027"]
}

test "missing a route's last day is a loss to someone who had lapsed on it" {
  var firm = small_firm()
  certify(edit firm, ann, assessment, "2026-07-01")
  certify(edit firm, ben, basics, "2026-07-01")
  for date in ["2026-07-05", "2026-07-10"] { add_job(edit firm, date, [ben], supervisor: ann) }
  var closed = copy firm
  closed.models[0].routes[1].last_day = day("2027-01-30")
  expect lines(firm, closed) == ["loss: Ben, Volt: Lapsed → In training"]
}
