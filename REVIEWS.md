# Reviews

## 2027-01-09, of ae0a461

I found no wrong figure, lost data, broken rule or panic. There's one small bug, in the layout.

### What I tried

- 900 whole shifts over the three scenarios, with random holds, rushes, outages, orders and
  requests. I checked each load against the waiting limit, and watched for a stalled robot or a
  writer that never came.
- The built page in Chromium, by mouse and keyboard, from 320 to 1360 px wide. That took in Expected
  against the real finish with holds, a rush and an outage; the discard question at 08:09:59 and
  08:10:00, by a double click and by a held key; the focus when a row moves or goes; sorting each
  table; 28 tries in one report; a last page of jobs that empties; and asking for all 936 files.
- Four slips planted in a copy, none of which `stet prove` refused. They're gaps in the claims, and
  the committed program has none of them. README.md now lists each as only tested.
  - The robot turns back with any cartridge that only held jobs want, even an overdue one.
  - The shift releases the newest job's hold or rush whenever a request arrives.
  - No cartridge ever counts as on its way.
  - A speed button replaces the shift with the page's opening one, without asking.

### Bugs

**1. On a phone, the report opens already scrolled past its title and verdict.** This is minor.

- Input: in a 390 × 800 window, choose Record beam, set "Start writing at" to 90%, and skip to the
  end. Ordinary day with the usual orders does it too.
- Right answer: the report opens at its top, as it does on a laptop. The top says that the shift is
  over, gives the headline, and warns of lost data.
- What it did: it opened 138 px down. The title, the headline and the start of the verdict were out
  of view until I scrolled up. From the second try on, or at 360 × 640 from the first, it opens
  194 px down, past all of the verdict, which is where "The buffer overflowed" is said. The table's
  figures are right. A 1366 × 650 window loses the headline too by the twelfth try.

### For the owner to decide

1. **A hold stops working at the waiting limit, and the job's row doesn't say so.** Hold job 9 at
   08:00:00, and rush job 17 at 08:19:55. At 08:20:01 the absent physicist's BO8 and BO1 go from
   last to turns 4 and 5, ahead of the rushed CA3. With a limit of 5 minutes, holding job 9 at
   08:05:01 presses the button and changes no expected time. This follows from the spec's third
   rule, and README.md and the help explain it. Should the row say that the hold has run out?
2. **Tries that differ can have the same name.** On Ordinary day, three tries all read "batch 1,
   limit 20 min, write at 40%". The untouched one has an average wait of 7m 58s, one with job 9 held
   has 8m 02s, and one with each drive switched off and on again at 08:02:00 has 8m 32s. Should a
   name mention holds, rushes and brief outages?
3. **"drives off" adds up all the drives,** so three that are off throughout read "drives off
   540 min" in a shift of 180. Neither the page nor README.md explains it.
4. **The keys do nothing while Scenario has the focus,** which it keeps after you choose one. So P
   doesn't play or pause the new shift until you move the focus.
5. **Asking for all 936 files slows the Jobs tab** to about 6 frames a second at 500×, under By job
   with a limit of 60 minutes and no GPU. Skipping to the end still takes under a second.
6. **At 320 px the page is 15 px too wide,** and scrolls sideways. It fits from 360 px.

I also tried the gaps that the owner has already settled, and they're as README.md says. On Record
beam with the usual orders, BO1 gives way to writing at 10:38:43 with an overdue request unread, and
the longest wait is 47m 09s against a limit of 20 minutes. Writing at 90% loses 1,472 GB, and the
report says so.
