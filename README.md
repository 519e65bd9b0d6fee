# Installer Qualification Register

A web page for the office of a home charger firm. You record installers, certificates, jobs and your
own routes to approval. It works out who may fit each model alone on any date, what everyone else
still needs, and which booked jobs are at risk.

It's written in Stet, whose pages are experimental, and it has only been tried in Chromium. There's
no server, so the register stays in one browser. Download a backup now and then.

    stet run --watch    # serves the page, and needs Node 22.15 or later
    stet prove          # proves the claims
    stet test           # runs the tests, some of them in Chromium
    stet release        # writes site/dist, for a static host that answers every path with index.html

## Using it

It opens on a sample firm. To see the idea, open Maya Okafor and move the date of her Wren Factory
Assessment two months later. Before you save, the form lists everyone down her line of trainees who
would lose an approval. **Start your own register** clears the sample.

| Screen | What it's for |
|-|-|
| Board | Every installer against every model, on a date that you type or slide to |
| Installers | Each person's nearest route to their next approval, timeline, certificates and jobs |
| Jobs | Booking and recording jobs and return visits, and saving a search as a view |
| At risk | The saved view of bookings at risk, with reasons and free supervisors |
| Models | Each model's past, current and coming routes and limits, and a chart of who trained whom |
| Courses | What certificates are issued for |
| History | The last 200 changes with what each moved, and backup and restore |

## The rules

No approval is ever stored. Someone is **approved** for a model on a day if they haven't left, and
on a route that's open that day, or that they keep, they have a valid certificate for every course,
enough supervised jobs that count, and practice within that day's limit.

- A supervised job counts only if that day's rules approved the supervisor, and only once per
  trainee, however many visits it takes.
- Whether a visit is covered depends on who's approved on its own day.
- A register with no return visits gives the answers that it did before there were any.
- Two trainees can never qualify each other. A new route or a longer limit may approve one of them
  on the strength of earlier work.
- Changing a route or a limit from a date changes no status, count of supervised jobs or job's
  verdict on any earlier day.
- A closed route never approves someone who didn't meet it on its last day.
- Correcting a certificate, like any other change, rechecks everyone.
- Entering a completed job again, with the same day, model and crew, and the same site or none, never
  brings anyone nearer to approval.
- Nobody is approved, and no job is covered, because of a certificate issued after today.
- No answer depends on the order in which jobs were entered. That order only breaks ties in a list,
  and picks the series of the next job number.

The brief left these open, and they're settled this way:

- **A job counts from the next day.** Nobody qualifies in the morning and supervises that afternoon.
  A certificate is valid on both its first day and its last.
- **Supervised jobs don't go stale,** and may come before the course.
- **Practice** is a job under an approved supervisor, fitting or supervising while approved, or
  passing a hands-on course of that route. A classroom renewal isn't, and nor is work done alone
  without approval.
- **One supervised job ends a lapse,** and so does retaking a hands-on course of the route.
- **Someone may requalify under their own trainee,** once that trainee is approved.
- **The first person** on a model needs a route with no supervised jobs. If the model has a practice
  limit, that route needs a hands-on course too.
- **The nearest route** has the fewest courses and jobs left, and on a tie the fewest courses. It may
  be one that nobody can supervise, and then the pane says so.
- **A job is covered** if nobody on it has left, and its supervisor or else every fitter is approved.
- **A booking is at risk** if it isn't covered, if it's only covered provided that earlier bookings
  go ahead, or if its day has passed. Future standings leave bookings out unless you switch them on.
  A crew's other jobs that day don't put a booking at risk.
- **One installation counts once.** Take the supervised jobs that would count for one trainee, on one
  model and one day. Toward a route they count once for each different site that they name, or once
  if none names a site. Sites that differ only in capitals or spaces are the same. This holds for
  bookings too, when they're counted. **One installation that's entered as two jobs on two days, or
  under two spellings of its site, still counts twice.** Enter a later day as a return visit.
- **A job that adds nothing** is still saved, covered and practice, and may count for another fitter
  on it. The job that counts is one that names a site, then a return visit, then a completed one,
  then the lowest number. The installer's list of jobs and the chart of who trained whom mark the
  others, and name that one.
- **A second job is refused** if it has the same number, or the same fitter, model, day and named
  site. If two supervised jobs share a fitter, model and day, each one's form warns of the other,
  and says for each fitter whether it will count again.
- **No job can be completed, and no certificate issued, in the future.** The forms and Restore
  refuse them. If the saved register already has some, it still opens, since the clock may be what's
  wrong, and the Board and At risk name them. Until its day, such a job is only a booking. History
  warns that a backup wouldn't be restored.
- **A certificate counts for nothing until today reaches its date of issue,** on any chosen date, with
  bookings counted or not. It stays in the register, where it can be corrected, and the warning says
  that it isn't counted. So a slow clock hides real approvals.
- **Jobs can be searched by date,** as "26 Mar 2027" or "2027-03-26". A search that's just a whole
  date as the list shows it, ignoring capitals and outer spaces, lists only that day's jobs and
  visits, within any filters. Any other search finds each of its words anywhere in a job.
- **The list of installers counts approvals on the chosen date.** It names that date unless it's
  today, and says so if bookings are counted.
- **Dates are from 1980 to 2099,** even those that come from the clock.
- **A form is refused if its record has changed or gone** since it opened, as in another tab. Undo
  lasts until a reload or another tab's save. What's typed in a form is lost if it's closed unsaved.
- **Saved views stay out of backups,** in the browser where they were made.
- **A view's filter stays with its model** through any rename. If the model can't be found in the
  register, the view says so, and lists only the jobs of its other models. A new model with the same
  name is another model. A view that was saved before this rule goes by the model's name, until it's
  saved again. **A view's search words are only words,** so they don't follow a rename.
- **If the saved register can't be read,** nothing can be changed until someone agrees to replace it.
  The Board offers its text to download.
- **If the browser has no room,** changes stay in the tab and in its backups, and the browser asks
  before the tab is left. Once another tab has saved, this one can't until it's reloaded.

### Forms

A form previews and saves just what it shows, or else nothing.

- **While Fitters or Courses needed holds text that hasn't been picked,** there's no preview and no
  warning of a repeat. Save is refused, quotes that text, and keeps all that was typed. Spaces alone
  count as nothing.
- **While a date or a number can't be read, or is out of range,** its field is marked and says what it
  takes, there's no preview, and Save is refused. That includes a date that's only half typed. A
  field that's really blank isn't marked.

### Rules that change from a date

- **A route is open from its first day to its last,** inclusive, and needn't have either. Earlier
  certificates and jobs count toward it, but it approves nobody before it opens. A model's routes may
  share a name if they're never open on the same day.
- **Whoever meets a route on its last day keeps it:** for good, through a date or not at all, as the
  office chooses. A job on that day is too late. A kept route works like an open one. Who keeps it is
  worked out from the records, with bookings when they're counted.
- **Changing a route from a date** closes it the day before, and opens a copy with the new
  requirements, as one change. It's offered for a route with no last day.
- **Each day uses the practice limit then in force,** measured from the last practice, even if that
  came before the change. A limit can change any number of times, also to or from never lapsing.
- **Editing a route or a limit corrects it for all its days,** so that can take past approvals away,
  or grant them. The form shows whose. Any change of limit can be deleted.
- **Status, nearest route and next approval** use only the routes that are open on the chosen date,
  or that the person keeps then. End dates, timelines, verdicts and previews allow for coming changes.
- **If a closing, the end of keeping or a shorter limit ends an approval,** the person's pane says
  when and what they'd then need, and a booking that's at risk gives that reason.
- **The forms and Restore refuse** a last day before the first, keeping that ends before the last
  day, overlapping routes of one name, and two limits from one date.

The ticket left these open:

- **A pane blames a shorter limit** if it brings a lapse forward, until the person has really
  practised under it. After that it's an ordinary lapse, though a booking still names the limit if
  the earlier one would have covered it.
- **A pane blames a closing** also when it leaves someone on another route that ends sooner. A
  booking also names a closed route that someone finishes too late.
- **Someone with no practice at all** is Not approved once a limit begins, and not Lapsed.
- **The last day for jobs** is also given for a kept route whose keeping will end.
- **Past, current and coming** are as of today, whatever date is chosen.
- **A changed route's copy** has the same name. Deleting the copy doesn't reopen the old route.
- **The warning that nobody can be the first** looks at routes that are open today or later, and
  isn't given while someone is approved.
- **Reload any tab from before there were dates.** It ignores them, drops them if it saves, and can't
  read a register in which two routes share a name.

### Return visits

- **A saved job's form offers Add a return visit,** which starts with the job's crew, no date, and
  not completed. A visit has its own date, fitters, supervisor and completed mark. Its number, model
  and site are the job's, and follow when those are corrected.
- **Visits are numbered in date order,** as in "J-1095, visit 2". The job's own day is the first, and
  keeps its plain number. A visit doesn't move the number that's offered for the next new job.
- **Each has its own verdict,** and is listed, searched for, previewed, undone and backed up as a job
  is. It's practice by the usual rule, and its crew isn't free to supervise elsewhere that day.
- **The forms and Restore refuse** a return visit on or before the job's own day, two visits to one
  job on one day, whatever they'd refuse of a job apart from sharing its number, and any correction
  that would lead to one of those. A job can't be deleted while it has return visits.
- **A job counts for a trainee on the first of its visits that they make under an approved
  supervisor,** even if that's a return visit. Their later ones are follow-ups, which are only
  practice.
- **A follow-up that's entered again as a new job adds nothing either.** That's a supervised job of
  that trainee's on the same model and day, with the same site or none. So adding a follow-up can
  take the count from such a job, until that's given a site of its own. The preview shows it once
  both are completed. A return visit to another job is known to be different, and isn't affected.
- **A visit can be completed before its job is,** since each day has its own mark.
- **Add a return visit is off while the job's form has unsaved changes,** which it would lose.
- **A preview lists visits after jobs,** and Restore's question counts the two apart.
- **Reload any tab from before there were visits.** It can't read a register that has one.

### Limits

- **Undo goes back 50 changes.**
- **In Fitters and Courses needed, Enter picks the first match,** even if another is the whole name.
  So "Ian Smith" picks Brian Smith, if there's one.
- **A pane gives no last day for a course on a closing route,** as it does for jobs.
- **A gap in someone's employment can't be recorded.** Clearing their last day treats them as if
  they had never left.
- **Replacing the register offers no backup,** and can't be undone after a reload.
- **On a route's last day, a pane can still offer a job** that would be too late.
- **A trainee's visit to someone else's job counts as a whole supervised job,** and their visits on
  one day to two jobs with no site count once.

## What's proved

These hold for any records, whenever the page gives an answer. A return visit is a job here, with its
own day and crew. The files are in site/src/rules/.

The proofs are about the rules. That a screen asks them about the right date and the latest records,
and shows their answer, is only tested. So is which spellings are the same site.

**Approval** (rulebook.stet, guarantees.stet, records.stet)

- Someone is approved on a day exactly when the rule above says so, whatever order the jobs were
  entered in. A day's practice limit is that of the latest change by then, or else the model's first.
- Whoever is approved meets a route that has opened. If it has closed, it's still being kept, and
  they met it on its last day.
- A certificate that's issued after today approves nobody, as a course or as practice, on any date
  and with bookings counted or not.
- Nobody is approved after their last day, with fewer supervised jobs than every route asks for,
  without a valid certificate that every route asks for, or with no practice inside that day's limit.
- People who aren't approved stay that way while they pass no new course and are only supervised by
  each other. The one exception is a day when a route opens or the limit lengthens, if the jobs that
  one of them already had are then enough.

**Earlier days** (earlier_days.stet, same_rules.stet, changes.stet)

- Changing a route from a date, or adding a limit from one, changes nobody's status or number of
  supervised jobs on an earlier day, with bookings counted or not, and no earlier job's verdict.

**Which jobs count** (ledger.stet, repeat_marks.stet, findings.stet, counted_work.stet)

- Approvals rest on all the jobs that are completed by today, and on no booking. Counting bookings
  adds just those from today on.
- A job is a supervised one for a fitter exactly when its supervisor is someone else, who's approved
  on that day. It then counts once, or is marked as a repeat of a job that does count.
- Each day adds one supervised job on a model for each different site, or one if no job names a site.
  That leaves out follow-ups, which are a trainee's later visits to a job that they were supervised
  on. It also leaves out a new job on a follow-up's day, with the same site or none.
- Entering a completed job or visit again as a new job, with the same day, model and crew, and the
  same site or none, changes nobody's approval and nobody's number of supervised jobs. That it leaves
  the rest of their standing alone, and which of the two is marked as the repeat, are only tested.
- A recheck is complete: every job is judged by the approvals as they finally stand, however long the
  line of trainees.

**Bookings** (findings.stet)

- A job is covered exactly when nobody on it has left, and its supervisor or else every fitter is
  approved on its day.
- The list at risk has exactly the bookings that are overdue, or that completed work doesn't cover,
  soonest first. Each job gets the right one of the six verdicts.
- The supervisors found for a job are exactly those who are approved, are on no other job that day,
  and would leave it covered and with a fitter. At risk shows only the first three. That they're
  judged by completed work is only tested.

**Return visits** (return_visits.stet, guarantees.stet)

- At most one of a job's visits counts toward a trainee's routes, with bookings counted or not. It
  can be none, if their first supervised visit is taken for a repeat of another job that day.
- A job's visits are numbered in date order, and no two alike. That they run 1, 2, 3 is only tested.
- With no return visits, supervised jobs are counted by day and site alone, as they were before.
  That every other answer is as before is only tested.

**What someone still needs** (progress.stet, standing.stet)

- A route lists just the courses that they don't hold and the jobs that they lack, or the one job
  that ends a lapse. It has no steps left exactly when it's met. That taking the steps finishes it,
  and which courses can be retaken instead of that job, are only tested.
- The routes listed are just those that are open or that they keep. None is nearer than the one
  called nearest, and no approval that they lack is nearer than the one called next. Nearness only
  counts steps, so the nearest route may close before they could finish it.

**The check on a register** (validity.stet)

The check refuses a register exactly when it has one of these:

- a repeated id, name or job number, or a mention of a record that's missing. Routes may share a name
  if they're never open on the same day;
- a job with no fitter, or with someone on it twice;
- a fitter twice at one named site, on one model and day. Here capitals are ignored, but a site with
  different spacing is accepted, and then counts once;
- a route that asks for nothing, closes before it opens, or whose keeping ends before its last day;
- two practice limits for a model from one date;
- a certificate that expires before it's issued, or any date outside 1980 to 2099;
- a return visit that isn't after its job's own day, is on the day of another visit to that job, or
  doesn't have the job's number, model and site.

That a register which passes reads back as it was saved is only tested.

**Changes** (outcome.stet, changes.stet)

- An accepted change saves or deletes its own record, and leaves the others alone, with three
  exceptions. Deleting a model or an installer deletes its routes and limits, or their certificates.
  Saving a job gives its visits its number, model and site. Changing a route from a date closes it the
  day before, and adds its copy.
- The result passes the check, so a job that has visits isn't deleted. If nothing was completed or
  issued in the future, nothing is afterwards. That a sensible change is accepted, and which message
  a refusal gives, are only tested.
- A change is refused if its record is no longer as its author saw it. That each form shows the record
  and passes it on is only tested.

**Saving** (../app.stet)

These rest on Stet's experimental model of a page, and leave out Undo, Redo and the saved views.

- The page only saves a register that passes the check. It's the result of an accepted change, or
  someone agreed to replace the old one with the sample, an empty one, or a backup that has nothing
  completed or issued in the future. That the change is made to the latest register, and that the
  future is measured from today, are only tested.
- Before it saves, the page looks for another tab's save, and for a saved register that can't be read.
  That it finds them, and looks again after asking a question, is only tested.

## What's checked as it runs

The register is checked at each change, at each Restore, and whenever it's read from the browser.
Dates are held against this computer's clock, which the page has to trust.

## What's only tested

- The statuses other than Approved and Left, timelines and end dates, the reasons for a verdict, and
  the list of what a change affects. These are compared with a separate day-by-day model, on random
  firms with up to three models, varied and dated limits and routes, leavers, bookings, repeated
  jobs, return visits and certificates that are issued after today.
- Which change of the rules is blamed for the end of an approval or for a booking at risk, the last
  day for jobs, and that older registers and backups give the answers that they did.
- The warnings that nobody can be the first on a model and that a job may be a repeat, what the
  second says of how it will count, and that the sample passes the checks.
- All that's drawn, and the search, the forms, saving, Undo, two tabs and backups. Page tests read
  back the figures, lists and charts, and try random firms, a register of 5,000 jobs, a phone's width
  and random use.
- That a form previews and saves just what it shows, which is tried with text that can't be used in
  each field of each form. That a rename changes no newly saved view, which is tried on drawn models
  and names. That a whole date finds just its day, and that each part of a screen names the date
  that it follows.

A recheck takes time with the square of one person's jobs on one model, and a form does one at each
key. In Chromium that was 0.1 s with 1,000 jobs each for five people, and 0.6 s with 3,300 each for
three. A job's form takes up to twice as long while it warns of a repeat. Ten changes of route and
ten of limit on that model made a recheck about 60% slower. Making half of its jobs return visits
made no difference that could be measured.

## The code

In site/src/, rules/ has the rules as plain functions: begin with approval.stet, ledger.stet and
guarantees.stet. office.stet and calendar.stet have the state, views/ the screens, and forms/ the
dialogs, which take their dates and numbers through forms/entries.stet. rules/rulebook.stet and
rules/plain.tests repeat the rules on purpose, so don't merge either with the code that it checks.

Of Stet's parts it uses the look, data_table, undo, uploads, icons, avatar, dialog, toasts, tabs,
menus, tooltips and MultiSelect. It leaves three that might have fitted:

- **tree_view:** a trainee can have several supervisors, so training isn't a tree. Its chart is drawn
  by hand, since there's no part for charts.
- **panes:** the lists beside the panes only hold names, so there's nothing to resize. The look's
  `split` does the job.
- **shortcuts:** the page has no keys of its own.
