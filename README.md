# Installer Qualification Register

A web page for the office of a home charger firm. You record installers, certificates, jobs and your
own routes to approval. It works out who may fit each model alone on any date, what everyone else
still needs, and which booked jobs are at risk.

It's written in Stet, whose pages are experimental, and it has only been tried in Chromium. There's
no server, so the register stays in one browser. Download a backup now and then.

    stet run --watch    # serves the page, and needs Node 22.15 or later
    stet prove          # proves the claims
    stet test           # runs the tests, some of them in Chromium
    stet release        # writes site/dist, for a static host that answers every path with index.html

## Using it

It opens on a sample firm. To see the idea, open Maya Okafor and move the date of her Wren Factory
Assessment two months later. Before you save, the form lists everyone down her line of trainees who
would lose an approval. **Start your own register** clears the sample.

| Screen | What it's for |
|-|-|
| Board | Every installer against every model, on a date that you type or slide to |
| Installers | Each person's nearest route to their next approval, timeline, certificates and jobs |
| Jobs | Booking and recording jobs and return visits, and saving a search as a view |
| At risk | The saved view of bookings at risk, with reasons and free supervisors |
| Models | Each model's past, current and coming routes and limits, and a chart of who trained whom |
| Courses | What certificates are issued for |
| History | The last 200 changes with what each moved, and backup and restore |

## The rules

No approval is ever stored. Someone is **approved** for a model on a day if they haven't left, and
on a route that's open that day, or that they keep, they have a valid certificate for every course,
enough supervised jobs that count, and practice within that day's limit.

- A supervised job counts only if that day's rules approved the supervisor, and only once per
  trainee, however many visits it takes.
- Whether a visit is covered depends on who's approved on its own day.
- A register with no return visits gives the answers that it did before there were any.
- Two trainees can never qualify each other. A new route or a longer limit may approve one of them
  on the strength of earlier work.
- Changing a route or a limit from a date changes no status, count of supervised jobs or job's
  verdict on any earlier day.
- A closed route never approves someone who didn't meet it on its last day.
- Correcting a certificate, like any other change, rechecks everyone.
- Entering a completed job again, with the same day, model and crew, and the same site or none, never
  brings anyone nearer to approval.
- Nobody is approved, and no job is covered, because of a certificate issued after today.
- No answer depends on the order in which jobs were entered. That order only breaks ties in a list,
  and picks the series of the next job number.

The brief left these open, and they're settled this way:

- **A job counts from the next day.** Nobody qualifies in the morning and supervises that afternoon.
  A certificate is valid on both its first day and its last.
- **Supervised jobs don't go stale,** and may come before the course.
- **Practice** is a job under an approved supervisor, fitting or supervising while approved, or
  passing a hands-on course of that route. A classroom renewal isn't, and nor is work done alone
  without approval.
- **One supervised job ends a lapse,** and so does retaking a hands-on course of the route.
- **Someone may requalify under their own trainee,** once that trainee is approved.
- **The first person** on a model needs a route with no supervised jobs. If the model has a practice
  limit, that route needs a hands-on course too.
- **The nearest route** has the fewest courses and jobs left, and on a tie the fewest courses. It may
  be one that nobody can supervise, and then the pane says so.
- **A job is covered** if nobody on it has left, and its supervisor or else every fitter is approved.
- **A booking is at risk** if it isn't covered, if it's only covered provided that earlier bookings
  go ahead, or if its day has passed. Future standings leave bookings out unless you switch them on.
  A crew's other jobs that day don't put a booking at risk.
- **One installation counts once.** Take the supervised jobs that would count for one trainee, on one
  model and one day. Toward a route they count once for each different site that they name, or once
  if none names a site. Sites that differ only in capitals or spaces are the same. This holds for
  bookings too, when they're counted. **One installation that's entered as two jobs on two days, or
  under two spellings of its site, still counts twice.** Enter a later day as a return visit.
- **A job that adds nothing** is still saved, covered and practice, and may count for another fitter
  on it. The job that counts is one that names a site, then a return visit, then a completed one,
  then the lowest number. The installer's list of jobs and the chart of who trained whom mark the
  others, and name that one.
- **A second job is refused** if it has the same number, or the same fitter, model, day and named
  site. If two supervised jobs share a fitter, model and day, each one's form warns of the other,
  and says for each fitter whether it will count again.
- **No job can be completed, and no certificate issued, in the future.** The forms and Restore
  refuse them. If the saved register already has some, it still opens, since the clock may be what's
  wrong, and the Board and At risk name them. Until its day, such a job is only a booking. History
  warns that a backup wouldn't be restored.
- **A certificate counts for nothing until today reaches its date of issue,** on any chosen date, with
  bookings counted or not. It stays in the register, where it can be corrected, and the warning says
  that it isn't counted. So a slow clock hides real approvals.
- **Jobs can be searched by date,** as "26 Mar 2027" or "2027-03-26". A search finds each of its
  words anywhere in a job, so only the second form is sure to list just that day.
- **Dates are from 1980 to 2099,** even those that come from the clock.
- **A form is refused if its record has changed or gone** since it opened, as in another tab. Undo
  lasts until a reload or another tab's save. What's typed in a form is lost if it's closed unsaved.
- **Saved views stay out of backups,** in the browser where they were made.
- **If the saved register can't be read,** nothing can be changed until someone agrees to replace it.
  The Board offers its text to download.
- **If the browser has no room,** changes stay in the tab and in its backups, and the browser asks
  before the tab is left. Once another tab has saved, this one can't until it's reloaded.

### Rules that change from a date

- **A route is open from its first day to its last,** inclusive, and needn't have either. Earlier
  certificates and jobs count toward it, but it approves nobody before it opens. A model's routes may
  share a name if they're never open on the same day.
- **Whoever meets a route on its last day keeps it:** for good, through a date or not at all, as the
  office chooses. A job on that day is too late. A kept route works like an open one. Who keeps it is
  worked out from the records, with bookings when they're counted.
- **Changing a route from a date** closes it the day before, and opens a copy with the new
  requirements, as one change. It's offered for a route with no last day.
- **Each day uses the practice limit then in force,** measured from the last practice, even if that
  came before the change. A limit can change any number of times, also to or from never lapsing.
- **Editing a route or a limit corrects it for all its days,** so that can take past approvals away,
  or grant them. The form shows whose. Any change of limit can be deleted.
- **Status, nearest route and next approval** use only the routes that are open on the chosen date,
  or that the person keeps then. End dates, timelines, verdicts and previews allow for coming changes.
- **If a closing, the end of keeping or a shorter limit ends an approval,** the person's pane says
  when and what they'd then need, and a booking that's at risk gives that reason.
- **The forms and Restore refuse** a last day before the first, keeping that ends before the last
  day, overlapping routes of one name, and two limits from one date.

The ticket left these open:

- **A pane blames a shorter limit** if it brings a lapse forward, until the person has really
  practised under it. After that it's an ordinary lapse, though a booking still names the limit if
  the earlier one would have covered it.
- **A pane blames a closing** also when it leaves someone on another route that ends sooner. A
  booking also names a closed route that someone finishes too late.
- **Someone with no practice at all** is Not approved once a limit begins, and not Lapsed.
- **The last day for jobs** is also given for a kept route whose keeping will end.
- **Past, current and coming** are as of today, whatever date is chosen.
- **A changed route's copy** has the same name. Deleting the copy doesn't reopen the old route.
- **The warning that nobody can be the first** looks at routes that are open today or later, and
  isn't given while someone is approved.
- **Reload any tab from before there were dates.** It ignores them, drops them if it saves, and can't
  read a register in which two routes share a name.

### Return visits

- **A saved job's form offers Add a return visit,** which starts with the job's crew, no date, and
  not completed. A visit has its own date, fitters, supervisor and completed mark. Its number, model
  and site are the job's, and follow when those are corrected.
- **Visits are numbered in date order,** as in "J-1095, visit 2". The job's own day is the first, and
  keeps its plain number. A visit doesn't move the number that's offered for the next new job.
- **Each has its own verdict,** and is listed, searched for, previewed, undone and backed up as a job
  is. It's practice by the usual rule, and its crew isn't free to supervise elsewhere that day.
- **The forms and Restore refuse** a return visit on or before the job's own day, two visits to one
  job on one day, whatever they'd refuse of a job apart from sharing its number, and any correction
  that would lead to one of those. A job can't be deleted while it has return visits.

The ticket left these open:

- **Does a supervised visit count toward a route?** The brief says that a job counts only once per
  trainee, and a visit is the same job. So it counts for a trainee on the first of its visits that
  they make under an approved supervisor, even if that's a return visit. Their later ones are
  follow-ups, which are only practice.
- **A follow-up that's entered again as a new job adds nothing either.** That's a supervised job of
  that trainee's on the same model and day, with the same site or none. So adding a follow-up can
  take the count from such a job, until that's given a site of its own. The preview shows it once
  both are completed. A return visit to another job is known to be different, and isn't affected.
- **A visit can be completed before its job is,** since each day has its own mark.
- **Add a return visit is off while the job's form has unsaved changes,** which it would lose.
- **A preview lists visits after jobs,** and Restore's question counts the two apart.
- **Reload any tab from before there were visits.** It can't read a register that has one.

## What's proved

These hold for any records, on every call that returns. The files are in site/src/rules/. Each
return visit is a job here, with its own day and crew.

**Approval** (rulebook.stet, guarantees.stet, records.stet)

- Someone is approved on a day exactly when the rule above says so. The rule is written out a second
  time for this, from the records alone. It has only one answer, whatever order the jobs are in.
  A day's limit is that of the latest change by then, or else the model's first.
- Whoever is approved meets a route that has opened. If it has closed, it's still being kept, and
  they met it on its last day.
- That rule leaves out certificates issued after today, both as courses and as practice. Whoever is
  approved, on any day and with bookings counted or not, has a valid one that's already been issued
  for every course of some route.
- Nobody is approved after their last day, with fewer supervised jobs than every route asks for,
  without a valid certificate that every route asks for, or with no practice inside that day's limit.
- Take any people who aren't approved on some day. For as long as they pass no new course and are
  only supervised by each other, none of them becomes approved. The one exception is a day when a
  route opens or the limit lengthens, if the jobs that one of them began with are then enough.

**Earlier days** (earlier_days.stet, same_rules.stet, changes.stet)

- Changing a route from a date, or adding a limit from one, changes nobody's status or number of
  supervised jobs on an earlier day, with bookings counted or not, and no earlier job's verdict.

**Which jobs count** (ledger.stet, repeat_marks.stet, findings.stet, counted_work.stet)

- A model's recorded ledger is made from all of its jobs that are completed by today, and no booking.
  Its forecast adds just the bookings from today on.
- A completed job is a supervised one for a fitter exactly when its supervisor is someone else, and
  is approved on that day. It then counts, or names one that counts: an earlier one if it's a
  follow-up, or else one that day, at the same site if it has one. No record counts twice, as long
  as no two have the same id, and a register that passes the page's check has no such pair.
- Someone's number of supervised jobs on a model is, for each day, the number of different sites
  that those jobs name, or one if none names a site. That leaves out their follow-ups, and new jobs
  that may be one entered again. Which spellings are the same site is only tested.
- Entering a job or a visit again as a new job, with the same day, model and crew, and the same site
  or none, changes nobody's approval and nobody's number of supervised jobs. That it leaves the rest
  of their standing alone, and that the same job is marked as the repeat in any order, are only
  tested.
- Every job is judged by the ledger's own finished approvals, so one pass is a whole recheck. That
  the page makes new ledgers after each change is only tested.

**Bookings** (findings.stet)

- A job is covered exactly when nobody on it has left, and its supervisor or else every fitter is
  approved.
- The list at risk has exactly the bookings that are overdue, or that completed work doesn't cover,
  soonest first. Each job gets the right one of the six verdicts.
- The supervisors found for a job are exactly those who are approved, are on no other job that day,
  and would leave it covered and with a fitter. That they're judged by completed work is only tested.

**Return visits** (return_visits.stet, guarantees.stet)

- In a register that passes the check, at most one of the visits with a job's number counts toward a
  trainee's routes, with bookings counted or not.
- A job's visits are numbered in date order, and no two alike. That they run 1, 2, 3 is only tested.
- With no return visits, supervised jobs are counted by day and site alone, as they were before.
  That every other answer is as before is only tested.

**What someone still needs** (progress.stet, standing.stet)

- A route lists just the courses that they don't hold and the jobs that they lack, or the one job
  that ends a lapse. It has no steps left exactly when it's met. That taking the steps finishes it,
  and which courses can be retaken instead of that job, are only tested.
- The routes listed are just those that are open or that they keep. None is nearer than the one
  called nearest, and no approval that they lack is nearer than the one called next, including the
  tie-break on courses.

**Changes** (validity.stet, outcome.stet, ../app.stet)

- The check accepts exactly the registers that have no repeated id, name, job number or crew member,
  no fitter twice at a named site on one model and day, no missing record, no empty route, no job
  without a fitter, no expiry before its issue, and no date outside 1980 to 2099. Routes may share a
  name, but not on the same day. None closes before it opens, no keeping ends before its route's last
  day, and no model has two limits from one date. A return visit shares its job's number, model and
  site, comes after the job's own day, and has its day to itself among that job's visits. That such
  a register reads back as it was saved is only tested.
- A change that's accepted saves or removes its own record, and leaves all others alone, apart from
  a deleted model's routes and limits or installer's certificates. A saved job's visits take its
  number, model and site, and keep the rest, and a job that has visits isn't deleted. Changing a
  route from a date only closes it the day before, and adds its copy. The result passes the check,
  and if the register had nothing completed or issued in the future, it still hasn't. That a sensible
  change is accepted, and which message a refusal gives, are only tested.
- A change is refused unless the register still has the record that its author saw. That each form
  passes on that record, and starts out with its values, is only tested.
- No handler stores a register unless it came from such a change, or someone confirmed replacing it
  with the sample, an empty one, or a backup that passed the check and the search for future
  records. This rests on Stet's experimental model of a page. It leaves out Undo, Redo and the saved
  views, and doesn't say that the date passed to those checks is today's, or that the change was
  made to the latest register. Those are only tested.
- With the same exceptions, whatever is stored is valid, and its handler has first looked for
  another tab's save or unreadable text. That the look finds them, and is repeated after a question,
  is only tested.

## What's checked as it runs

The register is checked at each change, at each Restore, and whenever it's read from the browser.
Dates are held against this computer's clock, which the page has to trust.

## What's only tested

- The statuses other than Approved and Left, timelines and end dates, the reasons for a verdict, and
  the list of what a change affects. These are compared with a separate day-by-day model, on random
  firms with up to three models, varied and dated limits and routes, leavers, bookings, repeated
  jobs, return visits and certificates that are issued after today.
- Which change of the rules is blamed for the end of an approval or for a booking at risk, the last
  day for jobs, and that older registers and backups give the answers that they did.
- The warnings that nobody can be the first on a model and that a job may be a repeat, what the
  second says of how it will count, and that the sample passes the checks.
- All that's drawn, including which ledger and date each screen reads, and the search, the forms,
  saving, Undo, two tabs and backups. Page tests read back the figures, lists and charts, and try
  random firms, a register of 5,000 jobs, a phone's width and random use.

A recheck takes time with the square of one person's jobs on one model, and a form does one at each
key. In Chromium that was 0.1 s with 1,000 jobs each for five people, and 0.6 s with 3,300 each for
three. A job's form takes up to twice as long while it warns of a repeat. Ten changes of route and
ten of limit on that model made a recheck about 60% slower. Making half of its jobs return visits
made no difference that could be measured.

## The code

In site/src/, rules/ has the rules as plain functions: begin with approval.stet, ledger.stet and
guarantees.stet. office.stet and calendar.stet have the state, views/ the screens, and forms/ the
dialogs. rules/rulebook.stet and rules/plain.tests repeat the rules on purpose, so don't merge either
with the code that it checks.

Of Stet's parts it uses the look, data_table, undo, uploads, icons, avatar, dialog, toasts, tabs,
menus, tooltips and MultiSelect. It leaves three that might have fitted:

- **tree_view:** a trainee can have several supervisors, so training isn't a tree. Its chart is drawn
  by hand, since there's no part for charts.
- **panes:** the lists beside the panes only hold names, so there's nothing to resize. The look's
  `split` does the job.
- **shortcuts:** the page has no keys of its own.
