# Reviews

## 2027-01-08, after round starts

**No bug found.** A job is given below as its interval and run in minutes, and its first start.

Tried on the built page, in Chromium:

- 857 random pairs of jobs, up to weekly ones and with many starts late on day 7, against a separate
  model that walks through the runs. It compared the count of collisions, § 6's first ten rows, both
  smallest delays, the round starts and their warnings, and § 7's counts and longest time between
  starts. For 670 pairs it pressed one of § 5's buttons, and then "Put it back". Each page also read
  the same when it was reached from another problem as when it was loaded afresh.
- The largest problems, with 20,159 collisions or a pattern of 193 years. Each loaded within a second,
  and followed an arrow key within a fifth of one.
- Odd spans, times and names, edits in the middle of a field, damaged links, and a link copied from a
  page that's served in a folder.
- Long drags, Escape, the sliders' keys, and Back after typing, a drag, an example and two remedies.
- A double click on each remedy's button for seven problems at three sizes of window, widths from 320
  to 1,920, and a six-page A4 print, whose page breaks lost nothing.

### For the owner to decide

Each of these was seen, and each may be what's wanted. README.md names the first three.

1. **A figure that can't be read goes without a trace.** In example I, type `1.5h` or `1:30` for
   Backup's run, and press Tab. The field goes back to 14 min and the hint goes too. Someone who
   doesn't look up as she types then reads "Start Report 6 minutes later", though no delay would part
   a 90-minute Backup from Report. Should the hint stay?
2. **The Answer doesn't say that a job runs into itself.** With A 15, 20, 00:00 giving way to
   B 1,440, 30, 02:30, it says "They never collide, so long as A gives way", though two runs of A are
   on the database together for 5 minutes in every 15. The only warning is in § 3. Should the Answer
   have it too?
3. **A round start's button can enter a time that isn't round.** With One 72, 17, 00:00 and
   Two 72, 10, 23:55 on day 7, § 5 offers 00:20 on day 8 for Two. Its button enters 23:08 on day 7.
   That's the same slot and stays clear, but it's the first time in the note that she would copy.
4. **Escape doesn't give up the drag of a slider.** In example I, drag Backup's interval to 9 h, and
   press Escape before letting go. It stays at 9 h. README.md says that "Escape gives up a drag", just
   after it names both sliders and arcs, and that's true only of arcs.
5. **A remedy's note can come back long after it went.** In example I, press "Delay Report by
   6 minutes", change Report's start, take example II and then example I, and type 00:44 for Report.
   The old note and its "Put it back" are there again. What it says is still true of the jobs, but
   README.md says only that it goes at the next change.

## 2027-01-08, a second look

**One bug, on a phone.** No wrong figure was found in the arithmetic.

Tried on the release build in Chromium, where the review above hadn't looked:

- 1,200 random pairs of jobs, up to daily ones, against a separate model that walks through the runs.
  It compared § 7's rows and the bars of its picture, what the paper says of the rows left out, the
  best delay and its button, and the offers to give way, and it added up every sum in the margins.
- Touch: dragging an arc, a second finger, a cancelled touch, and scrolling.
- Back and Forward after choosing who gives way, a slider, a reload and a visit to another page, and
  typing again after Back. 400 arrow keys in a row, and remedies by keyboard, with Enter held down.
- 192 double clicks on "Put it back", at three sizes of window, and turning the pages of both lists.
- Names in Hebrew and Arabic, a name composed in Japanese, dark mode, forced colors, and the page
  served under another file name or opened from a file.

### The bug

1. **Scrolling on a phone changes the jobs.**
   - **Input:** open example I on a touch screen of 390 × 800, which was emulated. The Answer is below
     the first screen, so scroll to it. Put a finger on the line under Backup's "runs for", well away
     from its knob, at (153, 352), and swipe straight up.
   - **Right answer:** the page scrolls, Backup still runs for 14 minutes, and the Answer is "Start
     Report 6 minutes later". She only scrolled, and the working has to be of the jobs that she entered.
   - **What it did:** it scrolled, and also made Backup's run 105 minutes. The Answer became "no start
     time can part them. Together the runs must be 85 minutes shorter". There's no note or warning,
     and the field moves away under her finger. Back restores it, if she notices.
   - Of 32 such swipes, begun at even steps down Report's side of the fields, 9 changed its interval,
     run or start. A bare slider in Chromium does the same, but here six of them lie across the middle
     of the first screen, on the way to the Answer.

### For the owner to decide

1. **The longest time between starts leaves out the first hold.** With Sync 60, 10, 00:00 giving way to
   Report 60, 20, 00:55, and a wait of 30, § 7 says "The longest time from one of its starts to the
   next is 60 minutes". Its own picture shows starts at 00:00 and 01:15, which are 75 apart. The ticket
   asked for the longest "in the repeating pattern", so 60 is as asked, but the sentence doesn't say
   so, and she might set an alarm by it. Should it?
2. **The page doesn't open from a file.** SPEC.md says "with no server", and README.md that it needs
   none. Opening site/dist/index.html gives only "This page doesn't run from a file. Put it on a web
   server." Any host of plain files will do. Should README.md say so?
3. **In a dark high-contrast theme, the dial's numerals all but vanish.** With forced colors, example I
   has them in dark brown on black, and the sliders lose their lines. The sentences are still readable.
