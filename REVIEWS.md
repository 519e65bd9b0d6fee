# Reviews

## 8 January 2027, at 7c7f8ac

I drove the released page in Chromium. Each case below starts from the sample, with today as
1 March 2027.

I compared 150 random firms with a model written afresh from README.md's rules. They had dated routes
and limits, leavers, repeats and return visits. All 10,608 verdicts, and who's approved in 19,570
cells of the Board, agreed. I also tried half-typed dates, odd text in sites and names, double clicks,
two tabs adding visits to one job, replacing the register and undoing that, damaged backups, a full
browser, far time zones, a slow clock, and 15,000 jobs and visits. I found no lost record, no panic,
and no approval or verdict against the rules. I didn't try a tab that's running an older page.

### Bugs

1. **Renaming a model empties the saved views that filter on it, with no warning.**
   - Input: in Jobs, filter by the model Wren 7 and the status Not covered, and save that view. It
     lists J-1107. In Models, rename Wren 7 to "Wren 7 kW". Open the view again.
   - Right: it lists J-1107, which is still on that model and still Not covered. Only a name changed.
   - Seen: "No results", which reads as if no Wren booking were uncovered. Neither the rename's
     preview nor the view says why. At risk, which has no filter by model, isn't affected.

2. **A practice limit that can't be read is previewed as if approval never lapsed.**
   - Input: in Models, open Kestrel 22, choose Edit details, and change the limit from 120 to
     "60 days".
   - Right: no preview, or a word that the field needs a number. A shorter limit can approve nobody:
     "60" lapses Maya and Priya, and uncovers J-1099 and J-1103.
   - Seen: "Everyone was rechecked. This will change:", and then only gains, among them "Gareth Pugh,
     Kestrel 22: Lapsed → Approved" and "J-1100: Covered". The field isn't marked as wrong while it's
     typed. Save is refused, so nothing wrong is stored, but someone who's only trying out a limit
     gets the opposite answer. "Change from a date" does the same, and so do "0" and "6 months" on
     the Wren 7.

### For the owner to decide

These follow README.md, but could hurt. Zara has two of the three Wren 7 jobs that she needs. One is
J-1082, on 15 January at 10 Canal Side, under Priya.

Someone may be approved too soon:

- **Should one site on two days be warned of?** Enter J-1082 again as a new job on 16 January, at the
  same site. Zara is approved, with no warning of a repeat. That's how return visits were entered
  before there were any, so older records may hold such pairs. On 15 January, with the site as
  "10 Canal Side." or "-", it counts again too, though the form then warns.
- **Should a visit to someone else's job count as a whole supervised job?** Add a completed visit to
  J-1095, which Hannah fitted alone, for Zara under Hannah on 26 February. It approves Zara. A
  completed visit also counts while its job is still Overdue.

Someone may lose a job that they did:

- **Should a return visit take the count from a job with no site?** Give Zara a completed job with no
  site on 10 February under Maya, which approves her. Add a completed visit to J-1082 that day, under
  Priya. She's back In training, as the preview says. A later supervised visit to the job with no
  site doesn't count either. If both are today and the visit is only booked, its preview says that it
  changes no approval, and her booking alone on 3 March stays Covered.
- **Should visits to two different jobs count as one?** Hannah fits two jobs with no site, on 1 and
  2 February. Zara goes back to both on 10 February, and to the second on 20 February, all under Maya.
  The second job never counts for her: both its visits are said to repeat the first job's.

Planning:

- **Should a supervisor's other jobs put a booking at risk?** Have Maya supervise J-1100 on 7 March,
  and also J-1107, moved to that day. Both are Covered.
- **Should a route that can't be finished be the nearest?** Change the Wren 7's "On the job" to five
  jobs from 2 March. Zara's pane says "1 job to go" and offers to add it, beside a deadline of
  28 February that has passed. She needs three.
- **Should At risk say that it shows only three free supervisors?** For J-1107 it offers Maya, Tom
  and Priya. Callum, Gareth, Hannah and Sofia are approved and free too.
- **Is At risk quick enough?** With 11,000 jobs and visits among five people, and 353 bookings at
  risk, it took 7 s to open and 10 s to save a fix. With 15,000 among 40 people and 13 at risk, each
  took under a second.

Keeping work:

- **Should replacing the register offer a backup first?** After "Start your own register" and a
  reload, there's no Undo, and the old register is gone.
- **Should Escape ask before it closes a form?** It drops what was typed.
- **Should a slow clock stop a backup from being restored?** With the clock 13 months slow, History
  warns that it would, and the Board shows older standings under its own warning.
