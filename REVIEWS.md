# Reviews

## 2027-01-09, of ae0a461

I found no wrong figure, lost data, broken rule or panic. There's one small bug, in the layout.

### What I tried

- 900 whole shifts over the three scenarios, with random holds, rushes, outages, orders and
  requests. I checked each load against the waiting limit, and watched for a stalled robot or a
  writer that never came.
- The built page in Chromium, by mouse and keyboard, from 320 to 1360 px wide. That took in Expected
  against the real finish with holds, a rush and an outage; the discard question at 08:09:59 and
  08:10:00, by a double click and by a held key; the focus when a row moves or goes; sorting each
  table; 28 tries in one report; a last page of jobs that empties; and asking for all 936 files.
- Four slips planted in a copy, none of which `stet prove` refused. They're gaps in the claims, and
  the committed program has none of them. README.md now lists each as only tested.
  - The robot turns back with any cartridge that only held jobs want, even an overdue one.
  - The shift releases the newest job's hold or rush whenever a request arrives.
  - No cartridge ever counts as on its way.
  - A speed button replaces the shift with the page's opening one, without asking.

### Bugs

**1. On a phone, the report opens already scrolled past its title and verdict.** This is minor.

- Input: in a 390 × 800 window, choose Record beam, set "Start writing at" to 90%, and skip to the
  end. Ordinary day with the usual orders does it too.
- Right answer: the report opens at its top, as it does on a laptop. The top says that the shift is
  over, gives the headline, and warns of lost data.
- What it did: it opened 138 px down. The title, the headline and the start of the verdict were out
  of view until I scrolled up. From the second try on, or at 360 × 640 from the first, it opens
  194 px down, past all of the verdict, which is where "The buffer overflowed" is said. The table's
  figures are right. A 1366 × 650 window loses the headline too by the twelfth try.

### For the owner to decide

1. **A hold stops working at the waiting limit, and the job's row doesn't say so.** Hold job 9 at
   08:00:00, and rush job 17 at 08:19:55. At 08:20:01 the absent physicist's BO8 and BO1 go from
   last to turns 4 and 5, ahead of the rushed CA3. With a limit of 5 minutes, holding job 9 at
   08:05:01 presses the button and changes no expected time. This follows from the spec's third
   rule, and README.md and the help explain it. Should the row say that the hold has run out?
2. **Tries that differ can have the same name.** On Ordinary day, three tries all read "batch 1,
   limit 20 min, write at 40%". The untouched one has an average wait of 7m 58s, one with job 9 held
   has 8m 02s, and one with each drive switched off and on again at 08:02:00 has 8m 32s. Should a
   name mention holds, rushes and brief outages?
3. **"drives off" adds up all the drives,** so three that are off throughout read "drives off
   540 min" in a shift of 180. Neither the page nor README.md explains it.
4. **The keys do nothing while Scenario has the focus,** which it keeps after you choose one. So P
   doesn't play or pause the new shift until you move the focus.
5. **Asking for all 936 files slows the Jobs tab** to about 6 frames a second at 500×, under By job
   with a limit of 60 minutes and no GPU. Skipping to the end still takes under a second.
6. **At 320 px the page is 15 px too wide,** and scrolls sideways. It fits from 360 px.

I also tried the gaps that the owner has already settled, and they're as README.md says. On Record
beam with the usual orders, BO1 gives way to writing at 10:38:43 with an overdue request unread, and
the longest wait is 47m 09s against a limit of 20 minutes. Writing at 90% loses 1,472 GB, and the
report says so.

## 2027-01-09, second review, of 0ecbac2

I found one bug in the scheduling, which can lose more new data than it has to, and two minor ones
on the page. I found no break of the spec's three rules, and no panic.

### What I tried

- 540 whole shifts, untouched or with cartridge rushes, brief outages or frequent changes of orders.
  In each, every gigabyte made was on tape, in the buffer or counted as lost, and the drives'
  seconds and the counts of requests added up. I also timed how long the buffer waits for a drive,
  and looked for loads that read nothing.
- 810 shifts with fixed orders, watching what readers do once all four drives are called to write.
- The built page in Chromium by touch, upright and sideways: the cartridge's sheet, the help, and
  swipes. By mouse and keyboard: clicks and drags at up to 500×, double clicks, modifier keys, high
  contrast, a page that stalls for 5 seconds, a shift that ends under the help, 25 of my own files
  arriving at once, and the times in Decisions against those in Jobs.

### Bugs

**1. Readers begin new files while all four drives are called to write and data is being lost.**

- Input: choose Record beam and First come, with "Waiting limit" at 40 min and "Start writing at"
  at 90%. Play to 09:39:23. The tank shows "4 writers" called, no drive is writing, and eight tapes
  are blank.
- Right answer: each reader gives way when its file ends, Drive 4 at 09:39:41 and Drive 2 at
  09:39:46. README.md says that writing comes before reading, and that a reader only "finishes its
  file first". With all four called, there's no choice of reader to make.
- What it did: under "Full, and losing data", Drive 4 began BO2/10 at 09:39:42, and Drive 2 began
  DE3/22 at 09:39:47. They let go only at 09:40:28 and 09:41:03. The shift lost 2,131 GB, against
  1,642 GB in a copy where they give way at once.
- By cartridge does it too. On Record beam with 10 min and 90%, Drive 3 begins DE4/21 at 10:12:38,
  under the same warning.
- It happened in 20 of the 810 shifts, all writing at 80% or later, and so never with the usual
  orders. The cost varies, since the rest of the shift then runs differently: the copy lost less in
  8 of the 20, the same in 6, and up to 50 GB more in 6.

**2. On a phone, a cartridge's sheet shows no Request button.** This is minor.

- Input: on a 390 × 800 touch screen, tap AR7.
- Right answer: each file's Request is in view, as Rush and Hold are in their tables. The sheet says
  "Join the queue yourself", and there's no other way to ask for a file.
- What it did: the table looks complete and ends at "Wanted by". The buttons begin 405 px from the
  left, past the edge of the screen. A sideways swipe brings them in, but nothing suggests one, and
  the files' names then go out of view. They're wholly hidden at 360 px too, and fit at 520.

**3. Decisions says that your file arrived a second before it did.** This is very minor.

- Input: on Ordinary day, paused at 08:00:00, request AR2/01 and rush AR2. Play to 08:01:30.
- Right answer: 08:01:30. At 08:01:29 the drive still reads "47 of 48 GB", and Jobs goes on to say
  "Done 08:01:30".
- What it did: "08:01:29 Your file AR2/01 arrived after 1m 30s."

### For the owner to decide

1. **A cartridge's own Rush doesn't keep it in its drive, though a job's does.** On Record beam,
   rush DE7 at 08:00:40. It's loaded at 08:01:10 "because you rushed it", and gives way to writing
   at 08:01:30 with nothing read, since it has the fewest requests. Three cartridges that nobody
   rushed stay, and DE7 isn't back until 08:07:16. That's README.md's rule. Should both kinds of
   Rush give way last?
2. **A cartridge that's "On its way" can show a late turn.** On Ordinary day, set Argus to Low at
   08:00:03. AR7 drops to turn 9, and is still the first load, at 08:00:12. Should it stay at the
   top?
3. **On a phone, scrolling from a slider changes the order.** One upward swipe that began on "Start
   writing at" scrolled the page and moved it from 40% to 80%, where Record beam loses data. That's
   how Chromium's sliders behave, but these three span the screen.
