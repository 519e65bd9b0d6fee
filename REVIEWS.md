# Reviews

The four bugs below have been mended, and the list of installers now names its date. The owner wants
no change to the page for the other questions, and README.md gives the limits.

## 8 January 2027, at 7c7f8ac

I drove the released page in Chromium. Each case below starts from the sample, with today as
1 March 2027.

I compared 150 random firms with a model written afresh from README.md's rules. They had dated routes
and limits, leavers, repeats and return visits. All 10,608 verdicts, and who's approved in 19,570
cells of the Board, agreed. I also tried half-typed dates, odd text in sites and names, double clicks,
two tabs adding visits to one job, replacing the register and undoing that, damaged backups, a full
browser, far time zones, a slow clock, and 15,000 jobs and visits. I found no lost record, no panic,
and no approval or verdict against the rules. I didn't try a tab that's running an older page.

### Bugs

1. **Renaming a model empties the saved views that filter on it, with no warning.**
   - Input: in Jobs, filter by the model Wren 7 and the status Not covered, and save that view. It
     lists J-1107. In Models, rename Wren 7 to "Wren 7 kW". Open the view again.
   - Right: it lists J-1107, which is still on that model and still Not covered. Only a name changed.
   - Seen: "No results", which reads as if no Wren booking were uncovered. Neither the rename's
     preview nor the view says why. At risk, which has no filter by model, isn't affected.

2. **A practice limit that can't be read is previewed as if approval never lapsed.**
   - Input: in Models, open Kestrel 22, choose Edit details, and change the limit from 120 to
     "60 days".
   - Right: no preview, or a word that the field needs a number. A shorter limit can approve nobody:
     "60" lapses Maya and Priya, and uncovers J-1099 and J-1103.
   - Seen: "Everyone was rechecked. This will change:", and then only gains, among them "Gareth Pugh,
     Kestrel 22: Lapsed → Approved" and "J-1100: Covered". The field isn't marked as wrong while it's
     typed. Save is refused, so nothing wrong is stored, but someone who's only trying out a limit
     gets the opposite answer. "Change from a date" does the same, and so do "0" and "6 months" on
     the Wren 7.

### For the owner to decide

These follow README.md, but could hurt. Zara has two of the three Wren 7 jobs that she needs. One is
J-1082, on 15 January at 10 Canal Side, under Priya.

Someone may be approved too soon:

- **Should one site on two days be warned of?** Enter J-1082 again as a new job on 16 January, at the
  same site. Zara is approved, with no warning of a repeat. That's how return visits were entered
  before there were any, so older records may hold such pairs. On 15 January, with the site as
  "10 Canal Side." or "-", it counts again too, though the form then warns.
- **Should a visit to someone else's job count as a whole supervised job?** Add a completed visit to
  J-1095, which Hannah fitted alone, for Zara under Hannah on 26 February. It approves Zara. A
  completed visit also counts while its job is still Overdue.

Someone may lose a job that they did:

- **Should a return visit take the count from a job with no site?** Give Zara a completed job with no
  site on 10 February under Maya, which approves her. Add a completed visit to J-1082 that day, under
  Priya. She's back In training, as the preview says. A later supervised visit to the job with no
  site doesn't count either. If both are today and the visit is only booked, its preview says that it
  changes no approval, and her booking alone on 3 March stays Covered.
- **Should visits to two different jobs count as one?** Hannah fits two jobs with no site, on 1 and
  2 February. Zara goes back to both on 10 February, and to the second on 20 February, all under Maya.
  The second job never counts for her: both its visits are said to repeat the first job's.

Planning:

- **Should a supervisor's other jobs put a booking at risk?** Have Maya supervise J-1100 on 7 March,
  and also J-1107, moved to that day. Both are Covered.
- **Should a route that can't be finished be the nearest?** Change the Wren 7's "On the job" to five
  jobs from 2 March. Zara's pane says "1 job to go" and offers to add it, beside a deadline of
  28 February that has passed. She needs three.
- **Should At risk say that it shows only three free supervisors?** For J-1107 it offers Maya, Tom
  and Priya. Callum, Gareth, Hannah and Sofia are approved and free too.
- **Is At risk quick enough?** With 11,000 jobs and visits among five people, and 353 bookings at
  risk, it took 7 s to open and 10 s to save a fix. With 15,000 among 40 people and 13 at risk, each
  took under a second.

Keeping work:

- **Should replacing the register offer a backup first?** After "Start your own register" and a
  reload, there's no Undo, and the old register is gone.
- **Should Escape ask before it closes a form?** It drops what was typed.
- **Should a slow clock stop a backup from being restored?** With the clock 13 months slow, History
  warns that it would, and the Board shows older standings under its own warning.

## 8 January 2027, a second look, at f72a731

I drove the released page in Chromium, and looked where the review above didn't. Its two bugs are
still open, since no code has changed. Each case starts from the sample, with today as 1 March 2027.

That review compared approvals and verdicts, so I compared what the page says around them. On 105
random firms, a fresh model of README.md's rules agreed with the end dates and the number of steps in
3,000 cells of the Board, with 397 notices that a change of the rules ends an approval, with 63
"Approved from" dates, and with the days lost and gained in 379 previews. I also tried filling in
forms by keyboard, tabs running two older pages, another tab emptying the register under screens and
open forms, the date changing overnight, Back with a form open, odd addresses, odd model names in
filters and saved views, backups re-saved in other encodings, a phone's width, 300 installers, and
restoring 30,000 jobs. I found no panic. I didn't try a browser crash, or any other browser.

### Bugs

1. **A fitter or a course that's typed in but not picked is dropped by Save, with no warning.** A
   trainee can then be sent out on a job that's called Covered.
   - Input: add a Wren 7 job on 18 March. In Fitters, pick Hannah Lowe, then type "Owen Fletcher" and
     press Tab. The field still shows both names. Save.
   - Right: the job has both fitters and is Not covered, as it is when Owen is picked, since he's in
     training. Or else Save is refused, and says that he hasn't been picked.
   - Seen: the preview says that this changes no approval, and Save is accepted. J-1108 has Hannah
     alone, and is Covered. A misspelt name followed by Enter also closes the form without it.
   - Routes do the same. Edit the Wren 7's "On the job", type "Inspection and Testing" in Courses
     needed, press Tab, and save. The form closes and the route is unchanged, though with that course
     only two of the eight would be approved. "Change from a date" saves a copy without the course.
     A new route with "Wren Factory Assessment" typed and one supervised job is saved with no course
     at all, and approves Zara, Owen and Len, though there the preview does list them.

2. **An expiry that can't be read is previewed as if the certificate never expired.** This is the
   first review's bug 2 in another field, so mending only the limit would leave it.
   - Input: correct Dev's Wiring Regulations certificate, and type 2 March in Valid until, with the
     year as "27". Tab out of the field.
   - Right: no preview, or a word that the date can't be read. With "2027" his approvals end on
     2 March, and J-1098 is Not covered.
   - Seen: only gains, among them "Now approved until 16 Aug 2027" and "J-1107: Covered". So does
     31 February. Save is refused for such dates, so nothing wrong is stored.

### For the owner to decide

Keeping work:

- **Is it enough to ask that old tabs be reloaded?** README.md names this gap, and it does lose work.
  Leave a tab open on the page from before there were dates (166d5c5). In a new tab, shorten the
  Wren 7's limit to 30 days from 1 February, which leaves one person approved. In the old tab, correct
  J-1105's site. The limit is erased and eight are approved again, with no warning and no Undo in the
  new tab. History still lists the limit, and says "No approval changed" of the save that erased it.
  A tab from before there were visits refuses to save, but advises restoring a backup or starting
  again, and not reloading.
- **Should Undo go back more than 50 changes?** README.md says that it lasts until a reload or another
  tab's save. After 53 changes, the first three couldn't be undone.

Answers that could mislead:

- **Should the list of installers say which date it's for?** On the Board, choose 15 March and count
  bookings, then go to Installers. Zara has "1 approval", though she has none today. No date or switch
  is shown until a pane is opened.
- **Should a whole name pick that person first?** With a Brian Smith and an Ian Smith, typing
  "Ian Smith" in Fitters and pressing Enter adds Brian.
- **Should a course have a last day, as jobs do?** Change the Wren 7's "On the job" to five jobs from
  25 March. Dev's Wiring Regulations certificate runs out on 19 March, so unless he renews by 24 March
  he loses the old route for good, and needs two more jobs. The preview says that this changes no
  approval. On 22 March his pane says "1 course to go", with no word that the route is closing.
- **How should someone who comes back be recorded?** Give Hannah a last day of 1 December, and then
  clear it. She's approved for all 90 days that she was away, as the preview says. There's no way to
  record a gap.

Speed:

- **Is a job's form quick enough for a large firm?** With 300 installers, 25 models and 15,000 jobs,
  each key in Site took 2 s. With 60, 12 and 10,000, it took about a quarter of a second.
