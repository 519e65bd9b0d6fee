# Installer Qualification Register

This is a web page for the office of a home charger firm, which has to know who can fit each model
of charger alone. You record installers, their certificates and jobs, and your own routes to
approval, such as a course and three supervised jobs. The page works out who is approved on any
date, what everyone else still needs, and which booked jobs are at risk.

There's no server, so the register stays in one browser. Download a backup from History now and
then. The page is written in Stet, whose pages are experimental, and it has only been tried in
Chromium.

## Starting it

You need Stet, and Node 22.15 or later. Run this in the project's folder, and then open
http://127.0.0.1:8080.

    stet run --watch

To publish the page, run `stet release`, and put site/dist on a static host that answers every path
with index.html.

## An example

The page opens on a sample firm, whose dates are counted from today, so these steps work on any day.
If the sample has already been changed, go to **History** first, and choose **More**, **Load the
sample firm** and **Replace**.

1. Look at the **Board**. Eight people are approved for the Wren 7. Zara Ahmed is "In training" on
   it, and "needs 1 job".
2. Click **Zara Ahmed**. Her pane says "The nearest route is “On the job”: 1 job to go."
3. Click **Add a supervised job**, and leave the date as today. Choose **Tom Brennan (approved)** as
   the supervisor, and tick **This job has been completed**. The form previews the change, and says
   that Zara will be approved from tomorrow, with "1 supervised job gained".
4. Click **Save**. Her standing with the Wren 7 now says "approved the next day".
5. Go back to the **Board**, and set **Standing on** to tomorrow. Nine people are approved for the
   Wren 7.

To see a correction at work, click **Maya Okafor**, and then **Certificates**. Click the pencil
beside her Wren Factory Assessment, and then **Delete**. Before anything is deleted, the form shows
that Maya would lose her approval for the Wren 7. So would Priya, whom she trained, and Callum and
Hannah, who were trained in turn. Click **Keep it**, and then **Cancel**.

When you're ready, click **Start your own register** on the Board. That clears the sample, and the
Board then takes you through your first course, model and installer.

## The screens

- **Board** shows every installer against every model, on a date that you type or slide to.
- **Installers** gives each person a pane, with their nearest route to their next approval, their
  timeline, their certificates and their jobs.
- **Jobs** is where you book and record jobs and return visits, and save a search as a view.
- **At risk** lists the bookings that are at risk, with the reasons and with free supervisors.
- **Models** has each model's routes and practice limits, and a chart of who trained whom.
- **Courses** lists what certificates are issued for.
- **History** has the last 200 changes and what each one moved. It also has backup and Restore.

## The rules

### Approval

No approval is ever stored. Someone is **approved** for a model on a day if they haven't left, and
they meet a route that's open that day or that they keep. To meet a route, they need a valid
certificate for each of its courses, enough supervised jobs that count, and practice within that
day's limit.

- **A certificate is valid on both its first day and its last.**
- **A job counts from the next day.** Nobody qualifies in the morning and supervises that afternoon.
- **A supervised job counts only if that day's rules approved the supervisor.** It never goes stale,
  and it may come before the course.
- **Two trainees can never qualify each other.** A new route or a longer limit may approve one of
  them on the strength of earlier work. Someone may requalify under their own trainee, once that
  trainee is approved.
- **The first person on a model needs a route with no supervised jobs.** If the model has a practice
  limit, that route needs a hands-on course too. A model warns that nobody can be the first if it
  has no such route that's open today or later, unless someone is approved.
- **The nearest route has the fewest courses and jobs left,** and on a tie the fewest courses. It
  may be one that nobody can supervise, and then the pane says so.
- **Every change rechecks everyone,** including a correction to a certificate.
- **No answer depends on the order in which jobs were entered.** That order only breaks ties in a
  list, and picks the series of the next job number.

### Practice

- **Practice is a job under an approved supervisor, fitting or supervising while approved, or
  passing a hands-on course of that route.** A classroom renewal isn't practice, and nor is work
  that's done alone without approval.
- **Each day uses the practice limit that's then in force.** It's measured from the last practice,
  even if that came before the limit changed. A limit can change any number of times, also to or
  from never lapsing, and any change can be deleted.
- **One supervised job ends a lapse,** and so does retaking a hands-on course of the route.
- **Someone with no practice at all is Not approved once a limit begins,** and isn't Lapsed.

### Routes and limits that change

- **A route is open from its first day to its last,** inclusive, and needn't have either. Earlier
  certificates and jobs count toward it, but it approves nobody before it opens.
- **Only those who meet a route on its last day keep it.** They keep it for good, through a date or
  not at all, as the office chooses. A job on that day is too late. A kept route works like an open
  one. Who keeps it is worked out from the records, with bookings when they're counted.
- **Changing a route from a date closes it the day before,** and opens a copy with the same name and
  the new requirements, as one change. It's offered for a route that has no last day. Deleting the
  copy doesn't reopen the old route.
- **Changing a route or a limit from a date leaves earlier days alone.** No status, count of
  supervised jobs or job's verdict changes on any of them.
- **Editing a route or a limit corrects it for all its days.** That can take past approvals away or
  grant them, and the form shows whose.
- **A status, the nearest route and the next approval go by the chosen date.** They use only the
  routes that are open then, or that the person keeps then. End dates, timelines, verdicts and
  previews allow for coming changes.
- **A model calls its routes and limits past, current or coming as of today,** whatever date is
  chosen.
- **A pane gives the last day for jobs** on a route that will close, or whose keeping will end.
- **If a closing, the end of keeping or a shorter limit ends an approval, the pane says so,** with
  the date and what the person would then need. It also blames a closing that leaves them on another
  route which ends sooner. It blames a shorter limit that brings a lapse forward, until they have
  really practised under it. After that it's an ordinary lapse.
- **A booking that's at risk gives those reasons too.** It also names a closed route that someone
  finishes too late, and names a shorter limit whenever the earlier one would have covered it.

### Jobs and bookings

- **A job is covered** if nobody on it has left, and its supervisor or else every fitter is approved
  on its day.
- **A booking is at risk** if it isn't covered, if it's only covered provided that earlier bookings
  go ahead, or if its day has passed. A crew's other jobs that day don't put it at risk.
- **Standings on a future date leave bookings out,** unless you switch on Count bookings.
- **The list of installers counts approvals on the chosen date.** It names that date unless it's
  today, and says so if bookings are counted.

### Return visits

- **A saved job's form offers Add a return visit,** unless it has unsaved changes, which would be
  lost. The visit starts with the job's crew and no date, and isn't completed.
- **A visit has its own date, fitters, supervisor and completed mark,** so it can be completed
  before its job is. Its number, model and site are the job's, and follow when those are corrected.
- **Visits are numbered in date order,** as in "J-1095, visit 2". The job's own day is the first,
  and keeps its plain number. A visit doesn't move the number that's offered for the next new job.
- **A visit is treated as a job is.** It has its own verdict, by who's approved on its own day, and
  it's listed, searched for, previewed, undone and backed up. It's practice by the usual rule, and
  its crew isn't free to supervise elsewhere that day.
- **A preview lists visits after jobs,** and Restore's question counts the two apart.

### Jobs that add nothing

A job counts only once for each trainee, and so does one installation. A supervised job adds nothing
toward a trainee's routes in three cases, which also hold for bookings when those are counted.

1. **It repeats another job on the same day.** Take the supervised jobs that would count for one
   trainee, on one model and one day. They count once for each different site that they name, or
   once if none names a site. Sites that differ only in capitals or spaces are the same. The job
   that counts is one that names a site, then a return visit, then a completed one, then the one
   with the lowest number.
2. **It's a follow-up.** A job counts for a trainee on the first of its visits that they make under
   an approved supervisor, even if that's a return visit. Their later ones are follow-ups, which are
   only practice.
3. **It may be a follow-up that's been entered again as a new job.** That's a supervised job of the
   trainee's on a follow-up's model and day, with the same site or none. So adding a follow-up can
   take the count from such a job, until that's given a site of its own. The preview shows this once
   both are completed. A return visit to another job is known to be different, so this case leaves
   it out.

So entering a completed job again, with the same day, model and crew, and the same site or none,
never brings anyone nearer to approval.

- **Such a job is still saved, covered and practice,** and it may count for another fitter on it.
  The installer's list of jobs and the chart of who trained whom mark it, and name the job that
  counts.
- **If two supervised jobs share a fitter, model and day, each one's form warns of the other.** It
  says for each fitter whether the job will count again.

### What's refused

The forms and Restore refuse the same things, and a correction is refused if it would lead to one.

- **Two courses, models or installers can't share a name.** A model's routes may share one if
  they're never open on the same day.
- **A route has to ask for a course or a job.** Its last day can't be before its first, and its
  keeping can't end before its last day.
- **A model can't have two practice limits from one date.**
- **A certificate can't expire before it's issued.**
- **A job or a visit needs a fitter,** and nobody can be on it twice.
- **Two jobs can't share a number,** and no two jobs or visits can share a fitter, model, day and
  named site. Here capitals are ignored, but a site with different spacing is accepted, and then
  counts once.
- **A return visit has to be after its job's own day,** and a job can't have two visits on one day.
- **No record can name one that's missing.** So a job can't be deleted while it has return visits.
- **Dates have to be from 1980 to 2099,** even those that come from the clock.
- **No job can be completed, and no certificate issued, in the future.**

### Records that are dated after today

- **A saved register that has such records still opens,** since the clock may be what's wrong. The
  Board and At risk name them, and History warns that a backup wouldn't be restored.
- **A job that's completed after today is only a booking** until its day.
- **A certificate counts for nothing until today reaches its date of issue.** It approves nobody and
  covers no job, on any chosen date, with bookings counted or not. It stays in the register, where
  it can be corrected, and the warning says that it isn't counted. So a slow clock hides real
  approvals.

### Forms

A form previews and saves just what it shows, or else nothing.

- **Text in Fitters or Courses needed has to be picked.** Until it is, there's no preview and no
  warning of a repeat. Save is refused, quotes that text, and keeps all that was typed. Spaces alone
  count as nothing.
- **A date or a number has to be readable and in range.** Until it is, its field is marked and says
  what it takes, there's no preview, and Save is refused. That includes a date that's only half
  typed. A field that's really blank isn't marked.
- **A form is refused if its record has changed or gone** since it opened, as it may in another tab.
- **What's typed in a form is lost if it's closed unsaved.**

### Searches and saved views

- **Jobs can be searched by date,** as "26 Mar 2027" or "2027-03-26". A search that's just a whole
  date as the list shows it, ignoring capitals and outer spaces, lists only that day's jobs and
  visits, within any filters. Any other search finds each of its words anywhere in a job.
- **A view's filter stays with its model through any rename.** If the model can't be found in the
  register, the view says so, and lists only the jobs of its other models. A new model with the same
  name is another model.
- **A view's search words are only words,** so they don't follow a rename.
- **Saved views stay out of backups.** They're kept in the browser where they were made.

### Saving and backups

- **Undo goes back 50 changes,** and lasts until a reload or another tab's save.
- **If the saved register can't be read, nothing can be changed** until someone agrees to replace
  it. The Board offers its text to download.
- **If the browser has no room, changes stay in the tab and in its backups,** and the browser asks
  before the tab is left. Once another tab has saved, this one can't until it's reloaded.
- **Registers, backups and views from older versions of the page still work,** and give the answers
  that they did. An older view that has its model's name goes by that name, until it's saved again.
- **Reload any tab that's running an older version of the page.** It may be unable to read the
  register, or may drop what it doesn't know of when it saves, such as the dates of routes and
  limits.

## Limits

- **One installation counts twice if it's entered as two jobs on two days,** or under two spellings
  of its site. Enter a later day as a return visit.
- **A trainee's visit to someone else's job counts as a whole supervised job,** and their visits on
  one day to two jobs with no site count once.
- **On a route's last day, a pane can still offer a job** that would be too late.
- **A pane gives no last day for a course on a closing route,** as it does for jobs.
- **A gap in someone's employment can't be recorded.** Clearing their last day treats them as if
  they had never left.
- **In Fitters and Courses needed, Enter picks the first match,** even if another is the whole name.
  So "Ian Smith" picks Brian Smith, if there's one.
- **Replacing the register offers no backup,** and can't be undone after a reload.
- **A very large firm makes the forms slow.** A recheck takes time with the square of one person's
  jobs on one model, and a form does one at each key. In Chromium that was 0.1 s with 1,000 jobs
  each for five people, and 0.6 s with 3,300 each for three. A job's form takes up to twice as long
  while it warns of a repeat. Ten changes of route and ten of limit on that model made a recheck
  about 60% slower. Making half of its jobs return visits made no difference that could be measured.

## What's proved

Stet's prover has checked that these hold for any records, whenever the page gives an answer. A
return visit is a job here, with its own day and crew. The files are in site/src/rules/.

The proofs are about the rules. That a screen asks them about the right date and the latest records,
and shows their answer, is only tested. So is which spellings are the same site.

**Approval** (rulebook.stet, obeying_rules.stet, one_answer.stet, guarantees.stet, records.stet)

- Someone is approved on a day exactly when the rule above says so, whatever order the jobs were
  entered in. A day's practice limit is that of the latest change by then, or else the model's
  first.
- Whoever is approved meets a route that has opened. If it has closed, it's still being kept, and
  they met it on its last day.
- A certificate that's issued after today approves nobody, as a course or as practice, on any date
  and with bookings counted or not.
- Nobody is approved after their last day, with fewer supervised jobs than every route asks for,
  without a valid certificate that every route asks for, or with no practice inside that day's
  limit.
- People who aren't approved stay that way while they pass no new course and are only supervised by
  each other. The one exception is a day when a route opens or the limit lengthens, if the jobs that
  one of them already had are then enough.

**Earlier days** (earlier_days.stet, same_rules.stet, changes.stet)

- Changing a route from a date, or adding a limit from one, changes nobody's status or number of
  supervised jobs on an earlier day, with bookings counted or not, and no earlier job's verdict.

**Which jobs count** (ledger.stet, repeat_marks.stet, findings.stet, counted_work.stet)

- Approvals rest on all the jobs that are completed by today, and on no booking. Counting bookings
  adds just those from today on.
- A job is a supervised one for a fitter exactly when its supervisor is someone else, who's approved
  on that day. It then counts once, or is marked as a repeat of a job that does count.
- Each day adds one supervised job on a model for each different site, or one if no job names a
  site. That leaves out follow-ups, which are a trainee's later visits to a job that they were
  supervised on. It also leaves out a new job on a follow-up's day, with the same site or none.
- Entering a completed job or visit again as a new job, with the same day, model and crew, and the
  same site or none, changes nobody's approval and nobody's number of supervised jobs. That it
  leaves the rest of their standing alone, and which of the two is marked as the repeat, are only
  tested.
- A recheck is complete: every job is judged by the approvals as they finally stand, however long
  the line of trainees.

**Bookings** (findings.stet)

- A job is covered exactly when nobody on it has left, and its supervisor or else every fitter is
  approved on its day.
- The list at risk has exactly the bookings that are overdue, or that completed work doesn't cover,
  soonest first. Each job gets the right one of the six verdicts.
- The supervisors found for a job are exactly those who are approved, are on no other job that day,
  and would leave it covered and with a fitter. At risk shows only the first three. That they're
  judged by completed work is only tested.

**Return visits** (return_visits.stet, guarantees.stet)

- At most one of a job's visits counts toward a trainee's routes, with bookings counted or not. It
  can be none, if their first supervised visit is taken for a repeat of another job that day.
- A job's visits are numbered in date order, and no two alike. That they run 1, 2, 3 is only tested.
- With no return visits, supervised jobs are counted by day and site alone.

**What someone still needs** (progress.stet, standing.stet)

- A route lists just the courses that they don't hold and the jobs that they lack, or the one job
  that ends a lapse. It has no steps left exactly when it's met. That taking the steps finishes it,
  and which courses can be retaken instead of that job, are only tested.
- The routes listed are just those that are open or that they keep. None is nearer than the one
  called nearest, and no approval that they lack is nearer than the one called next. Nearness only
  counts steps, so the nearest route may close before they could finish it.

**The check on a register** (checks.stet, validity.stet)

- The check refuses a register exactly when it breaks a rule under "What's refused", repeats an id,
  or has a return visit without its job's number, model and site. It leaves the rule about the
  future to the two lists below, since that depends on the clock.
- That a register which passes reads back as it was saved is only tested, and so is which reason
  Restore gives for one that doesn't.

**Changes** (outcome.stet, changes.stet)

- An accepted change saves or deletes its own record, and leaves the others alone, with three
  exceptions. Deleting a model or an installer deletes its routes and limits, or their certificates.
  Saving a job gives its visits its number, model and site. Changing a route from a date closes it
  the day before, and adds its copy.
- The result passes the check, so a job that has visits isn't deleted. If nothing was completed or
  issued in the future, nothing is afterwards. That a sensible change is accepted, and which message
  a refusal gives, are only tested.
- A change is refused if its record is no longer as its author saw it. That each form shows the
  record and passes it on is only tested.

**Saving** (../app.stet)

These rest on Stet's experimental model of a page, and leave out Undo, Redo and the saved views.

- The page only saves a register that passes the check. It's the result of an accepted change, or
  someone agreed to replace the old one with the sample, an empty one, or a backup that has nothing
  completed or issued in the future. That the change is made to the latest register, and that the
  future is measured from today, are only tested.
- Before it saves, the page looks for another tab's save, and for a saved register that can't be
  read. That it finds them, and looks again after asking a question, is only tested.

## What's checked as it runs

The register is checked at each change, at each Restore, and whenever it's read from the browser.
Dates are held against this computer's clock, which the page has to trust.

## What's only tested

These are tested and not proved.

- The statuses other than Approved and Left, timelines and end dates, the reasons for a verdict, and
  the list of what a change affects are compared with a separate day-by-day model. That's done on
  random firms with up to three models, varied and dated limits and routes, leavers, bookings,
  repeated jobs, return visits and certificates that are issued after today.
- Tests check which change of the rules is blamed for the end of an approval or for a booking at
  risk, the last day for jobs, and that older registers, backups and views give the answers that
  they did.
- They check the warnings that nobody can be the first on a model and that a job may be a repeat,
  what the second says of how it will count, and that the sample passes the checks.
- Page tests cover all that's drawn, and the search, the forms, saving, Undo, two tabs and backups.
  They read back the figures, lists and charts, and try random firms, a register of 5,000 jobs, a
  phone's width and random use. One follows the example above, on several different days.
- To check that a form previews and saves just what it shows, they put text that can't be used in
  each field of each form. To check that a rename changes no newly saved view, they draw models and
  names at random. They also check that a whole date finds just its day, and that each part of a
  screen names the date that it follows.

## The code

`stet prove` proves the claims, and `stet test` runs the tests, some of them in Chromium. Everything
below is in site/src/.

- rules/ has the rules as plain functions. Begin with approval.stet, ledger.stet and
  guarantees.stet.
- office.stet and calendar.stet have the page's state. saved.stet reads a saved register or a
  backup, and decides what Restore says of a bad one.
- views/ has the screens, and forms/ has the dialogs. A form takes its dates and numbers through
  forms/typed_fields.stet, and its lists of people or courses through forms/picker.stet.
- A test is beside the code that it tries, so Restore's are in views/backup.tests, and those of
  saving are in office.tests. Page tests share the steps in page_steps.tests, and a new form or
  field goes in forms/sample_forms.tests.
- rulebook.stet, validity.stet, outcome.stet, plain.tests and the day-by-day model in ledger.tests
  repeat the rules on purpose. Never merge a spec function or a slow model with the code that it
  checks.

Of Stet's parts, the page uses the look, data_table, undo, uploads, icons, avatar, dialog, toasts,
tabs, menus, tooltips and MultiSelect. It leaves three that might have fitted.

- It leaves **tree_view** because a trainee can have several supervisors, so training isn't a tree.
  The chart is drawn by hand, since there's no part for charts.
- It leaves **panes** because the lists beside the panes only hold names, so there's nothing to
  resize. The look's `split` does the job.
- It leaves **shortcuts** because it has no keys of its own.
