# Reviews

## 2027-01-08, after round starts

**No bug found.** A job is given below as its interval and run in minutes, and its first start.

Tried on the built page, in Chromium:

- 857 random pairs of jobs, up to weekly ones and with many starts late on day 7, against a separate
  model that walks through the runs. It compared the count of collisions, § 6's first ten rows, both
  smallest delays, the round starts and their warnings, and § 7's counts and longest time between
  starts. For 670 pairs it pressed one of § 5's buttons, and then "Put it back". Each page also read
  the same when it was reached from another problem as when it was loaded afresh.
- The largest problems, with 20,159 collisions or a pattern of 193 years. Each loaded within a second,
  and followed an arrow key within a fifth of one.
- Odd spans, times and names, edits in the middle of a field, damaged links, and a link copied from a
  page that's served in a folder.
- Long drags, Escape, the sliders' keys, and Back after typing, a drag, an example and two remedies.
- A double click on each remedy's button for seven problems at three sizes of window, widths from 320
  to 1,920, and a six-page A4 print, whose page breaks lost nothing.

### For the owner to decide

Each of these was seen, and each may be what's wanted. README.md names the first three.

1. **A figure that can't be read goes without a trace.** In example I, type `1.5h` or `1:30` for
   Backup's run, and press Tab. The field goes back to 14 min and the hint goes too. Someone who
   doesn't look up as she types then reads "Start Report 6 minutes later", though no delay would part
   a 90-minute Backup from Report. Should the hint stay?
2. **The Answer doesn't say that a job runs into itself.** With A 15, 20, 00:00 giving way to
   B 1,440, 30, 02:30, it says "They never collide, so long as A gives way", though two runs of A are
   on the database together for 5 minutes in every 15. The only warning is in § 3. Should the Answer
   have it too?
3. **A round start's button can enter a time that isn't round.** With One 72, 17, 00:00 and
   Two 72, 10, 23:55 on day 7, § 5 offers 00:20 on day 8 for Two. Its button enters 23:08 on day 7.
   That's the same slot and stays clear, but it's the first time in the note that she would copy.
4. **Escape doesn't give up the drag of a slider.** In example I, drag Backup's interval to 9 h, and
   press Escape before letting go. It stays at 9 h. README.md says that "Escape gives up a drag", just
   after it names both sliders and arcs, and that's true only of arcs.
5. **A remedy's note can come back long after it went.** In example I, press "Delay Report by
   6 minutes", change Report's start, take example II and then example I, and type 00:44 for Report.
   The old note and its "Put it back" are there again. What it says is still true of the jobs, but
   README.md says only that it goes at the next change.
