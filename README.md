# Installer Qualification Register

A web page for the office of a home charger firm. You record installers, certificates, jobs and your
own routes to approval. It works out who may fit each model alone on any date, what everyone else
still needs, and which booked jobs are at risk.

It's written in Stet, whose pages are experimental, and it has only been tried in Chromium. There's
no server, so the register stays in one browser. Download a backup now and then.

    stet run --watch    # serves the page, and needs Node 22.15 or later
    stet prove          # proves the claims
    stet test           # runs the tests, some of them in Chromium
    stet release        # writes site/dist, for a static host that answers every path with index.html

## Using it

It opens on a sample firm. To see the idea, open Maya Okafor and move the date of her Wren Factory
Assessment two months later. Before you save, the form lists everyone down her line of trainees who
would lose an approval. **Start your own register** clears the sample.

| Screen | What it's for |
|-|-|
| Board | Every installer against every model, on a date that you type or slide to |
| Installers | Each person's nearest route to their next approval, timeline, certificates and jobs |
| Jobs | Booking and recording jobs, and saving a search as a view |
| At risk | The saved view of bookings at risk, with reasons and free supervisors |
| Models | Each model's routes and practice limit, and a chart of who trained whom |
| Courses | What certificates are issued for |
| History | The last 200 changes with what each moved, and backup and restore |

## The rules

No approval is ever stored. Someone is **approved** for a model on a day if they haven't left, and
on one of its routes they have a valid certificate for every course, enough supervised jobs that
count, and practice within the model's limit.

- A supervised job counts only if the supervisor was approved on that day, and only once per trainee.
- Two trainees can never qualify each other.
- Correcting a certificate, like any other change, rechecks everyone.

The brief left these open, and the page decides them this way:

- **A job counts from the next day.** Nobody qualifies in the morning and supervises that afternoon.
  A certificate is valid on both its first day and its last. Courses and jobs can come in any order.
- **Practice** is a supervised job that counts, fitting or supervising while approved, or passing a
  hands-on course of that route. A classroom renewal isn't, and nor is work done alone without
  approval.
- **One supervised job ends a lapse.** The supervisor can be anyone who's approved, even a former
  trainee of the person who lapsed.
- **The first person** on a model needs a route with no supervised jobs. If the model has a practice
  limit, that route needs a hands-on course too.
- **The nearest route** has the fewest courses and jobs left, and on a tie the fewest courses.
- **Routes and limits apply to the past too.** They have no start dates, so tightening one can take
  approvals away. The form shows whose.
- **A job is covered** if nobody on it has left, and its supervisor or else every fitter is approved.
- **A booking is at risk** if it isn't covered, if it's only covered provided that earlier bookings
  go ahead, or if its day has passed. Future standings leave bookings out unless you switch them on.
- **A job can't be entered twice,** under the same number, or with the same fitter, model, day and
  named site. No job can be completed, and no certificate issued, in the future.
- If two tabs edit the same record, the later save wins. Undo lasts until a reload or another tab's
  save.

## What's proved

These hold for any records, on every call that returns. The claims are in site/src/rules/.

- Of the jobs that a model's ledger is given, one counts as supervised for a fitter exactly when its
  supervisor is someone else, and is approved on that day.
- It counts at most once for each person, as long as no two jobs have the same id. A register that
  passes the page's check has no such pair.
- Take any people who aren't approved on some day. For as long as they pass no new course and are
  only supervised by each other, none of them becomes approved.
- In a new ledger, every job's verdict agrees with that ledger's own finished approvals, so one pass
  is a whole recheck. That the page makes a new ledger after each change is only tested.
- Nobody is approved without a valid certificate for a course that every route asks for, or when
  all their certificates and counted jobs are dated outside the practice limit.
- A route has no steps left exactly when it's met. No other route has fewer steps than the one
  that's called nearest, and no other approval that they lack has fewer than the one called next.
  Gathering the routes and standings to choose among is only tested.
- A job with a fitter is only called covered if someone on it is approved on its day. That this is
  judged by completed jobs alone is only tested.

## What's only tested

- **That people are approved when they should be,** and on exactly which days. The proofs above only
  rule out some wrong approvals. Generated firms are compared with a separate day-by-day model.
- Timelines, and that taking a route's steps really finishes it, also on generated firms.
- The refusals, including a job that's entered twice, and the list of what a change affects.
- All that's drawn, and the forms, saving, Undo, two tabs and backups. Page tests read back the
  figures, lists and charts, and try a register of 5,000 jobs, a phone's width and random use.

## The code

In site/src/, rules/ has the rules as plain functions: begin with approval.stet, ledger.stet and
guarantees.stet. office.stet and calendar.stet have the state, views/ the screens, and forms/ the
dialogs.

Of Stet's parts it uses the look, data_table, undo, uploads, icons, avatar, dialog, toasts, tabs,
menus, tooltips and MultiSelect. It leaves three that might have fitted:

- **tree_view:** a trainee can have several supervisors, so training isn't a tree. Its chart is drawn
  by hand, since there's no part for charts.
- **panes:** the lists beside the panes only hold names, so there's nothing to resize. The look's
  `split` does the job.
- **shortcuts:** the page has no keys of its own.
