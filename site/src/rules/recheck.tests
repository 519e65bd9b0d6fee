import ./plain { Diary }
import ./random_firms { all_days, corrected, random_firm }

const now = random_firms.today

fn approved_days(diary: Diary, model: ModelId, person: InstallerId) -> List<Day> {
  all_days.filter(day => diary.on(model, person, day).status == :approved)
}

test "a correction lists everyone whose approval it moves, and nobody whom it leaves alone" (
  seed: u32,
) {
  firm = random_firm(seed)
  changed = corrected(firm, seed)
  listed = shifts(Findings(firm, now), Findings(changed, now))
  (before, after) = (Diary(firm), Diary(changed))
  for model in firm.models.map(it => it.id) {
    for person in firm.installers.map(it => it.id) {
      (had, has) = (approved_days(before, model, person), approved_days(after, model, person))
      (was, status) = (before.on(model, person, now).status, after.on(model, person, now).status)
      jobs_gained = after.on(model, person, now.plus(1)).supervised
        - before.on(model, person, now.plus(1)).supervised
      has_moved = had != has
        or jobs_gained != 0
        or (was != status and not (was is :unapproved | :left and status is :unapproved | :left))

      theirs = listed.filter(it => it.model == model and it.person == person)
      expect theirs.size == Int(has_moved)
      for shift in theirs {
        expect (shift.before.status, shift.after.status, shift.jobs_gained)
          == (was, status, jobs_gained)
        expect shift.days_lost == had.count(day => day <= now and not has.has(day))
        expect shift.days_gained == has.count(day => day <= now and not had.has(day))
      }
    }
  }
}

test "a correction lists just the jobs that gain, lose or swap a problem" (seed: u32) {
  firm = random_firm(seed)
  changed = corrected(firm, seed)
  (before, after) = (plain.verdicts(firm), plain.verdicts(changed))
  var expected = List<(Job, Verdict)>()
  for at, job in changed.jobs {
    has_problem = [before[at], after[at]].any(it => it is not :covered | :done)
    if has_problem and before[at] != after[at] { expected.push((job, after[at])) }
  }

  expect rejudged(firm, Findings(firm, now), changed, Findings(changed, now)) == expected
}
