# When Two Jobs Meet

This web page is for an operator whose two repeating batch jobs share a database. It works out when
they will collide and why, and gives the smallest delay that parts them for good. If no delay can,
it says how much shorter the runs must be, which interval would make room, or what it would cost for
one job to give way to the other. It's set like a page of an old arithmetic book.

## Running it

The page is written in Stet, whose pages are experimental, and it has only been tried in Chromium.
With Stet and Node 22.15 or later, run the first of these and open http://127.0.0.1:8080.

    stet run --watch    # serves the page
    stet prove          # proves the claims
    stet test --scripts # runs the tests, some in Chromium, which can take a quarter of an hour
    stet release        # writes the site to site/dist

A release can go on any host of plain files. It has no server of its own, but doesn't open from a
file.

## An example

Say that a backup runs every hour and a report every 40 minutes. Type this into the fields at the
top:

| | repeats every | runs for | first starts |
|-|-|-|-|
| Backup | `1h` | `12` | `00:00` |
| Report | `40` | `5` | `00:25` |

The Answer follows as you type, and now reads:

> They collide. Start Report 7 minutes later, and they never will.
>
> The first collision is at 01:05. They meet once in every 2 hours.

Press "Delay Report by 7 minutes". Report's first start becomes 00:32, and the Answer says that they
never collide. A note says what changed, so that you can copy it to your scheduler or press "Put it
back". The page also has six examples of its own, under its title.

## How to read the page

The two jobs repeat a **pattern**, which here lasts 2 hours. The longest span that divides both
intervals is 20 minutes. Cut the timeline into strips of that length and stack them, and every run
of a job lands in the same place. The **dial** is that stack bent into a ring, and each job's runs
make one **arc** on it. Backup's goes from minute 0 to 12, and Report's from 5 to 10. The jobs
collide just when their arcs overlap, so turning Report's arc by 7 minutes parts them.

Below the Answer is the **working**, in numbered articles:

- § 1 finds the pattern, and § 2 folds it onto the dial. Each has a picture of the timeline.
- § 3 places the arcs, and § 4 says whether they can fit side by side.
- § 5 gives the **remedies**: a delay, a **cut** in the runs, a new interval, or an **offer** to let
  one job give way. Each has a button that tries it. If the jobs are clear, it says how much each
  may overrun.
- § 6 lists the collisions of one pattern.
- § 7 appears if you choose a job to give way, and says which of its runs are held or skipped.

## The rules

### What must always hold

1. The dial, the working and the listed collisions always agree, on paper as on screen. The totals
   of § 6 and the dial may differ if a run is longer than the dial, so long as the margin says why.
2. A suggested delay stays clear through the entire repeating pattern.
3. One job ending just as the other starts is no collision.
4. Whatever change the Answer advises can be entered on the page, and after any remedy's button the
   jobs never collide. While a job gives way, that's said of the runs as they really go.
5. When the jobs collide, the pictures in § 1 and § 2 each show the beginning of the first
   collision.
6. When a job gives way, no run that goes ahead ever collides with the other job, and each has the
   fate that "Giving way" below gives it.
7. The held and skipped runs are exactly those that would collide, so § 7 agrees with the dial and
   § 6.
8. A round start is on a five-minute mark, and is never earlier than the start that the smallest
   delay gives. Its button changes only that job's first start.
9. No two starts in a row of a job that gives way are further apart than § 7 says, and some two are
   just that far apart. Every start counts, from the job's first.
10. A swipe that scrolls the page changes no figure.
11. The working uses the figure that each field shows, or a hint beside the field says which it
    uses.

### Jobs and collisions

- Time is in whole minutes from the midnight that begins day 1, with no time zones or summer time.
  An interval or a run is from a minute to a week.
- A job doesn't run before its first start, so nothing collides until both have begun.
- A collision is between one run of each job. A job may outlast its own interval, and then the
  Answer and § 3 warn of it by name, whoever gives way, but that isn't counted as a collision.
- A name is cut at 24 characters. A blank one is read as "Job A" or "Job B", and two that differ
  only in what doesn't show get those letters after them.

### Remedies

- Either job may be delayed. The Answer gives the shorter delay, and in a tie the second job's.
- A **round start** is the start that a job's smallest delay gives, rounded up to a time whose
  minutes end in 0 or 5. Nothing else is rounded. § 5 offers each job's, and the Answer that of the
  job that it delays, unless the start is on a mark already. If rounding would take the job into the
  other, the page warns against it, with no button and no later mark.
- If the arcs can't fit, the Answer asks for a cut. No run is cut to less than a minute, so a dial
  of one minute has no cut to try, though § 4 and § 5 still work out how much too long the runs are.
- A new interval is the nearest that makes room, however far off that is, and the shorter in a tie.
  On a dial of one minute, the Answer advises the one that changes its job's by fewer minutes, and
  in a tie the second job's. If neither job has one, the Answer and § 5 say so, and have no button.
- A delay, a round start, a cut or a new interval leaves the choice of who gives way, and the wait,
  alone.
- "Put it back" restores all that a button changed. Its note goes when the jobs, the choice or the
  wait next change, and may return when the same figures do.

### Starts outside the first week

- A first start is on days 1 to 7. If a drag or a delay would take it outside them, the job's
  nearest run within them becomes its first. So dragging a 90-minute job back from 00:00 gives
  01:29.
- An advised start past day 7 is therefore entered as the run before it, which is the same slot in
  the schedule. If that's past day 7 too, as it can be for a round start, the last run of day 7 is
  entered. The remedy's note gives both times, and says which run it took.
- What's entered may then be earlier than the job's old start. For a round start, it's also off the
  marks if the interval isn't a multiple of five minutes.

### Giving way

- One job may give way, with a **wait** from 0 minutes to a week, and the other never changes. While
  neither does, the wait's field is disabled, and keeps its figure for the next choice.
- Each run has a fate. It's **on time** if it collides with nothing. Otherwise it's **held** until
  the first minute from which it would collide with nothing, if that's within its wait and it ends
  by the time its own next run is due. Otherwise it's **skipped**. Later runs stay due when they
  were. So a job that outlasts its interval is never held, and can still run into itself.
- The dial and §§ 1 to 6 always show the runs as they're due, and § 7 shows them as they really go.
  § 7 counts runs and § 6 counts collisions, so § 6 has more if one run meets several.
- § 7 lists one pattern, from the first run that's still going or yet to come when the other job
  begins. Runs that are skipped one after another share a row. Skips at the list's two ends have
  separate rows, but the longest time between starts spans both.
- A job that loses all its runs gets a warning in place of that longest time, and isn't called a
  success, even if it runs before the other job begins.
- § 7's **best delay** skips the fewest runs, then waits the fewest minutes, and then is the
  smallest. It needn't part the jobs.
- When the arcs can't fit and nobody gives way, § 5 offers to let each job give way, with no waiting
  and its best delay, unless it would lose all its runs. The Answer adds the offer that skips the
  smaller share of its job's runs, and in a tie the second job's.

### Typing and dragging

- A span is typed as `90` or `1h30`, and a start as `04:30`, `day 2, 04:30` or `04:30 on day 2`. A
  comma in a span may only set off thousands, so `1,440` is read and `1,5` isn't.
- Text that can't be read stays in its field, marked as wrong and with a hint, on paper too. They go
  when it's corrected, at Escape in the field, when that figure changes some other way, or when the
  field is disabled. So they outlast a change to an example that has the same figure there.
- A hint floats while its text is first typed. Once the field is left it takes room of its own, and
  covers nothing. It neither takes nor gives up that room in the middle of a press or a drag.
- The sliders stop at round numbers, and the one for a run ends at a day. Anything else can be
  typed.
- An arrow key moves an arc by a minute, and a slider to its nearest stop in that direction, if it
  has one.
- Escape gives up a typed figure or the drag of an arc, but not the drag of a slider.
- A swipe up or down scrolls, unless it begins on an arc or its knob. A finger moves a slider by a
  tap, or by sliding sideways. A mouse can pick up an arc anywhere on its ring, but a finger or a
  pen can't.

### Links, paper and themes

- The problem is kept in the address, so a link shares it and Back undoes a change. Changes in a row
  to one figure are a single step for Back, until the pointer is next pressed.
- A link that has lost any of its figures opens the first example, and says so. One with no choice
  in it means that neither job gives way.
- A printed list starts at its first row, whatever the screen shows, and has no paging controls.
  After 100 rows it says what's left out, so that it still adds up: for § 6 the collisions and their
  minutes, and for § 7 the runs skipped and held and the minutes waited.
- In a high-contrast theme, the dial's face and the timelines keep their own paper and inks.

## What is proved

These hold for any two jobs that the page accepts, and all their runs, however late. They go by the
definition of a collision in site/src/rules/job.stet, which has rule 3 in it and knows nothing of
dials.

- **The dial.** The pattern is the shortest span that both intervals divide, and the dial the
  longest that divides both. An arc covers just the minutes of the dial that its job's runs pass
  through. The arcs overlap exactly when some two runs collide, and are too long to fit exactly when
  no start time would part the jobs.
- **The list.** § 6 has every collision once, in order and with the right beginning and end, and
  leaves out only repeats from a pattern before. Its collisions pass through just the minutes that
  the arcs share. If neither run is longer than the dial, the two totals are equal.
- **Delays.** When the arcs can fit, each job's smallest delay is found, and so is any round start,
  which is warned against just if it collides. Each changes only that job's first start. For an
  advised start past day 7, the run that's named is the one that's entered. It's clear too, but
  needn't be later or on a mark.
- **Cuts.** Losing the amount given lets some start time part the jobs, and losing less doesn't,
  however the runs share the loss, so long as each keeps a minute. A cut takes just that amount,
  lengthens neither run, and keeps the intervals and starts. There's one whenever the runs are too
  long, unless the dial is a single minute.
- **New intervals.** One changes only that job's interval, and is the nearest that lets the jobs be
  parted. There's one whenever any interval up to a week would do.
- **The advice.** The Answer chooses among a delay, a cut and a new interval as the rules above say.
  A cut or a new interval comes with the smallest delay that it needs. After any of these, or a
  round start that's offered, the jobs never collide.
- **Overruns.** A job that overruns by the amount given stays clear, even if the other uses all of
  its own amount too. With a minute more on every run, it collides.
- **The pictures.** A timeline's bars cover just the minutes when their job runs, and the red ones
  just those when both do. Strips that make up a whole pattern leave out nothing that happens once
  both jobs have begun. Given the minute when the first collision begins, the pictures of § 1 and
  § 2 both hold it.

These hold when a job gives way, with any wait:

- **The fates.** Each run has the fate that its rule gives it, and none that goes ahead collides
  with the other job. Runs that are over before the other begins are on time, and from then on the
  fates repeat in every pattern. The counts of a pattern's fates, and its minutes waited, are right.
- **The rows.** § 7 has each held or skipped run of the first pattern once, in order and with its
  fate, and no other run. Each has a collision in § 6, and each collision in § 6 is of such a run or
  its repeat. Given the first row, its picture holds the minute when that run is due, and all of it
  if it's held.
- **The longest time between starts** is as rule 9 says. There's none just when the job loses all
  its runs.
- **The best delay** is best by its rule, changes only that job's first start, and leaves just the
  skipped runs and the waiting that it promises. There's an offer just when no start time would part
  the jobs, and that job would keep some of its runs.

Working out the lists, the shared arcs, the remedies, the advice, the overruns, § 7's counts and the
best delay always ends, without a panic. That isn't proved of moving an arc, adding up the minutes,
a timeline or the longest time between starts. Nothing is proved of a run's fate if its minute is
too large for 64 bits. The limits on an interval, a run, a start and a wait are part of their types,
and are checked at run time wherever they aren't proved.

## What is only tested

The proofs stop at what the functions in site/src/rules return. That the page calls them with the
right jobs, and shows what it gets, is only tested.

- The sentences, the sums, the arcs, the rows and the buttons are compared with answers worked by
  hand. The tests in site/src/agreement also compare them with a slow walk through the minutes of
  generated jobs, from tiny ones to weekly ones, and press every remedy.
- Which cuts, round starts and offers are shown, which offer the Answer takes, which runs § 7 draws
  and which jobs are said to run into themselves are only tested.
- So are the minute that a picture is given, and how its bars are drawn. The pictures are read back
  for small generated jobs, and for first collisions that are weeks away. Those in § 6, and its
  "Again at", are only read back for chosen jobs.
- Rules 10 and 11 are tested with generated swipes and steps. The touch screen is emulated, and no
  real phone has been tried.
- That "Put it back" restores everything, and which remedies leave the choice and the wait alone,
  are only tested.
- Reading and writing times, typing, dragging, names, links, Back, what's printed, and fitting a
  phone or a sheet of paper are tested. So is the contrast in Chromium's dark and light
  high-contrast themes.

Where a printed page breaks isn't tested.

## The code

All of it is in site/src, and app.stet puts the page together.

- rules/ has the arithmetic and its claims, and rules/giving_way/ has those of § 7. A file whose
  name ends in `_lemmas` has only steps of proofs, and promises nothing to a user.
- desk.stet has the state. problem.stet says what the reader enters, quantity.stet how each figure
  is typed and dragged, and link.stet how it's kept in the address. text/ reads and writes times.
- views/ draws the page. §§ 1 to 4 are in working.stet, § 5 in remedy.stet, § 6 in listing.stet and
  § 7 in giving_way.stet.
- The page tests share reader.tests and dial_reader.tests. The slow models are rules/model.tests and
  rules/giving_way/way_model.tests, and must never call the code that they check.

The page uses Stet's look, extra/data_table for the two lists, and toasts. It leaves these parts:

- widgets/tabs, since the examples are links, and none is selected once a number is changed.
- widgets/menus and widgets/combobox, since who gives way is three plain options in a select.
- extra/undo, since the browser's history does that job.
- A toast's Undo button, since the note of what a remedy changed has to stay while it's copied to a
  scheduler, and go as soon as the jobs change again.
- extra/zoomable, since a pattern can last 193 years, which is too much to draw and then magnify.
  The pictures show the part around the first collision.
