# When Two Jobs Meet

A worked calculator for two repeating batch jobs, set like a page of an old arithmetic book. It
shows when they collide and why, and gives the smallest delay that parts them, and that start
rounded up to a five-minute mark. If no delay can, it says how much shorter the runs must be, or which
nearby interval would make room. Or one job can give way to the other, and the page works out which of
its runs are held or skipped.

Enter how often each job repeats, how long it runs and when it first starts, or take one of the six
examples. Below the jobs, choose who gives way and how long it may wait. Type (`90`, `1h30`,
`day 2, 04:30`, `04:30 on day 2`), drag a slider, or drag an arc on the dial. The arrow keys move an
arc by a minute, and Escape gives up the drag of an arc or a typed figure. Each remedy has a button
that tries it. The problem is kept in the address, so a link shares it and Back undoes a change.

It's written in Stet and has no server of its own. It needs a host of plain files, and doesn't open
from a file. Stet's pages are experimental, and this one has only been tried in Chromium.

    stet run --watch    # serves the page, and needs Node 22.15 or later
    stet prove          # proves the claims
    stet test           # runs the tests, some of them in Chromium
    stet test --scripts # also looks at the built page in high-contrast themes
    stet release        # writes the site to site/dist

## The rules that it keeps

1. The dial, the working and the listed collisions always agree, on paper as on screen.
2. A suggested delay stays clear through the entire repeating pattern.
3. One job ending just as the other starts is no collision.
4. Whatever change the answer advises can be entered on the page, and after any remedy's button the
   jobs never collide. While a job gives way, that's said of the runs as they really go.
5. When the jobs collide, the pictures in § 1 and § 2 each show the beginning of the first collision.
6. When a job gives way, no run that goes ahead ever collides with the other job, and each has the
   fate that the rule below gives it.
7. The held and skipped runs are exactly those that would collide, so § 7 agrees with the dial and § 6.
8. A round start is on a five-minute mark, and is never earlier than the start that the smallest delay
   gives. Its button changes only that job's first start.
9. No two starts in a row of a job that gives way are further apart than § 7 says, and some two are
   just that far apart. Every start counts, from the job's first.
10. A swipe that scrolls the page changes no figure.
11. The working uses the figure that each field shows, or a hint beside the field says which it uses.

The third is part of the definition of a collision, in site/src/rules/job.stet. The proofs go by
that definition, which compares two runs and knows nothing of dials.

The owner has also decided these:

- A first start stays within days 1 to 7. A delay that passes day 7 is entered as the run before,
  which is the same slot in the schedule, and the remedy's note gives both times.
- A suggested interval has no limit on its distance. The operator can judge it.
- The totals of the list and the dial may differ when a run is longer than the dial, so long as the
  margin says why. That counts as agreeing.
- One job may give way, with a wait from 0 minutes to a week, and the other never changes. A run is
  **on time** if it collides with nothing. Otherwise it's **held** until the first minute from which it
  would collide with nothing, if that's within its wait and it ends by the time its own next run is
  due. Otherwise it's **skipped**. Later runs stay due when they were.
- The dial and §§ 1 to 6 always show the runs as they're due, and § 7 shows them as they really go. A
  job that loses all its runs gets a warning in place of its longest time between starts, and isn't
  called a success. That holds even if it runs before the other job begins.
- The best delay for a job that gives way skips the fewest runs, then waits the fewest minutes, and
  then is the smallest.
- When the arcs can't fit and nobody gives way, § 5 offers to let each job give way, with no waiting
  and its best delay, unless it would lose all its runs. The answer adds the offer that skips the
  smaller share of its job's runs, and in a tie the second job's.
- A **round start** is the start that a job's smallest delay gives, rounded up to a time whose minutes
  end in 0 or 5. § 5 offers each job's, and the answer that of the job that it delays. A start that's
  already on a mark gets no second offer. The cuts, the new intervals, the offers to give way and § 7's
  best delay aren't rounded.
- Rounding can take a job past a narrow gap, and into the other job. The page then warns against that
  round start, gives it no button, and offers no later mark.
- A round start past day 7 is entered like any other delay, so what's entered is off the marks if the
  interval isn't a multiple of five minutes.
- "Put it back" restores all that a button changed. A delay, a round start, a cut or a new interval
  leaves the choice of who gives way, and the wait, alone.
- A remedy's note goes when the jobs, the choice or the wait next change, and may return when the same
  figures do.
- Escape gives up the drag of an arc, and not of a slider.

**Proved,** for any two jobs that the page accepts and all their runs, however late:

- The pattern is the shortest span that both intervals divide, and the dial the longest that divides
  both.
- An arc is as long as its run, or else goes all the way round. It covers just the minutes of the
  dial that the job's runs pass through.
- The arcs share some of the dial exactly when some two runs collide. The minutes that they share
  are just those that the listed collisions pass through. If neither run is longer than the dial, the
  list's minutes add up to the dial's.
- Every entry in § 6's list is a real collision, with the right beginning and end. They're in order,
  and none is left out unless it repeats one from a pattern before. None is listed twice, as itself
  or as a repeat.
- The arcs are found too long to fit exactly when no change of start time would part the jobs.
- When they can fit, each job's smallest delay is found, and the shorter of the two comes first. It
  changes only that job's first start.
- A round start is the first five-minute mark after the start that the smallest delay gives. There's
  one just when the arcs can fit and that start isn't on a mark. It's offered if the jobs would then
  never collide, and warned against if they would. Taking it changes only that job's first start.
- Once the runs lose the amount given, some start time parts the jobs, and if they lose less, none
  does. That holds however they share the loss, so long as each keeps a minute.
- A cut takes just that amount, lengthens neither run, and keeps both intervals and starts. There's
  one whenever the runs are too long, unless the dial is a single minute.
- A new interval changes only that job's interval. It's the nearest that lets the jobs be parted, and
  the shorter in a tie. There's one whenever any interval up to a week would do.
- A cut or a new interval comes with the smallest delay that the changed jobs then need. After a
  smallest delay, or a cut or a new interval with its delay, the jobs never collide.
- The answer advises the shorter delay if there is one, and otherwise a cut that can be entered. On a
  dial of one minute, and only there, it advises the new interval that changes its job's by fewer
  minutes, and in a tie the second job's. It advises nothing only if neither job has one.
- A job that overruns by the amount given stays clear, even if the other uses all of its own amount
  too. With a minute more on every run, it collides.
- The bars that are worked out for a timeline cover just the minutes when their job runs, and the red
  ones just those when both do.
- When § 2's strips make up a whole pattern, they leave out nothing that the jobs do once both have
  begun.
- Given the minute when the first collision begins, the stretch that's chosen for § 1 holds it, and so
  does one of the strips for § 2. Both jobs run in that minute.
- Working out the list, the shared arcs, the remedies, the advice and the overruns always ends, without
  a panic.

And when a job gives way, with any wait:

- Each run has the fate that the rule gives it, and none that goes ahead collides with the other job.
- Runs that are over before the other job begins are on time, and from then on the fates repeat in
  every pattern. The counts of one pattern's fates are right and add up to its runs, and the minutes
  waited are right.
- § 7's rows have each held or skipped run of that first pattern once, in order and with its fate, and
  no other run. Those that are skipped one after another share a row.
- Each run in § 7 has a collision in § 6, and each collision in § 6 is of a run in § 7 or its repeat.
  There are no rows just when the dial is clear.
- No two starts in a row, from the job's first on, are further apart than the longest time between
  starts, and some two are just that far apart. There's no such figure just when the job loses all its
  runs.
- No delay is better than the best one, and no smaller one is as good. It changes only that job's
  first start, and leaves just the skipped runs and the waiting that it promises. It needn't part the
  jobs, so the job may still have to give way.
- There's an offer to let a job give way just when no start time would part the jobs, and that job
  would keep some of its runs. The offer has no waiting and the best delay.
- Given § 7's first row, the stretch that's chosen for its picture holds the minute when that run is
  due, and all of the run if it's held.
- Working out the counts, the rows, the best delay and the offers always ends, without a panic.

Several of these share two limits. If an advised start is past day 7, an earlier run in the same slot
is entered instead. What's proved of collisions still holds, but that start can be earlier than the
job's old one, and off the five-minute marks. And a collision is always between the two jobs, so a job
that outlasts its own interval and gives way can still run into itself.

The proofs stop at what the functions in site/src/rules return. That the page calls them with the right
jobs, and shows what it gets, is only tested. Moving an arc, adding up the minutes, and working out a
timeline or the longest time between starts aren't proved free of panics, and nothing is proved of the
fate of a run whose minute is too large for 64 bits. The limits on an interval, a run, a start and a
wait are part of their types, and are checked at run time wherever they aren't proved.

**Only tested:**

- The sentences, the sums in the margin, the dial's shapes, the list's rows and the buttons. Page
  tests compare them with answers worked by hand. site/src/agreement/page.tests also compares the page with
  a walk through the minutes of generated jobs, from tiny ones to weekly ones that wait past day 7. It
  measures the arcs, reads every row and presses every remedy.
- § 7 and the offers as they're shown. site/src/agreement/giving_way.tests compares them with a walk through
  the minutes of small generated jobs and some daily and weekly ones, and presses their buttons.
- Which of two offers the answer takes, which runs § 7 draws, and which jobs are said to run into
  themselves. Each is compared with such a walk.
- Which minute the other pictures are given, and how any bars are drawn. The pictures are read
  back for small generated jobs, and the first collision is looked for in both when it's weeks away.
  The list's "Again at" and its pictures are only read back for chosen jobs.
- Which rows are printed, and what the paper says of the rest.
- Which ways of sharing a cut are offered, which jobs' round starts the answer and § 5 show, and that
  giving way is offered only while neither job does.
- That "Put it back" restores all that a button changed, and that a delay, a round start, a cut or a
  new interval leaves the choice of who gives way, and the wait, alone.
- That a swipe which scrolls changes no figure. site/src/touch.tests draws swipes from all over the
  sliders and the dial, on an emulated touch screen. No real phone has been tried.
- That each field shows the figure in use or has its hint. site/src/hints.tests looks after each of a
  drawn series of steps, and measures what the hints cover.
- That the page's words, the dial's numerals, the sliders and the menu's arrow can be seen with forced
  colors. site/test/forced_colors.mjs measures their contrast in Chromium's dark and light themes.
- Reading and writing times, typing, dragging, names, links, Back, and fitting a phone or the width
  of a sheet of paper.

Where a printed page breaks isn't tested.

## What the brief left open

- Time is in whole minutes from the midnight that begins day 1, with no time zones or summer time.
  An interval or a run is from a minute to a week, and a first start is on days 1 to 7. The sliders
  stop at round numbers, and the one for a run ends at a day. Anything else can be typed.
- A swipe up or down scrolls, unless it begins on an arc or its knob. A finger moves a slider by a tap,
  or by sliding sideways. A mouse can pick up an arc anywhere on its ring, but a finger or a pen can't.
- An arrow key takes a slider to the nearest stop in its direction. If there's none, the figure stays.
- A job doesn't run before its first start, so nothing collides until both have begun.
- Either job may be delayed. The answer gives the shorter wait, and in a tie the second job waits.
- If a drag or a delay would take a first start outside days 1 to 7, the job's nearest run within
  them becomes its first. So dragging a 90-minute job back from 00:00 gives 01:29.
- If a round start and the run before it are both past day 7, the last run of day 7 is entered, and
  the note says so.
- No run is cut to less than a minute, so a dial of one minute has no cut to try. § 4 and § 5 still
  work out how much too long the runs are. If no new interval for either job alone will do, the answer
  and § 5 say so, and have no button.
- A job may outlast its own interval. The answer and § 3 warn of it by name, whoever gives way, but
  the page counts only collisions between the two jobs, one for each pair of runs. If it gives way, a
  run that misses the other job is on time, and none can be held.
- While neither job gives way, the wait's field is disabled, and keeps its figure for the next choice.
- § 7 lists one pattern, from the first run that's still going or yet to come when the other job
  begins. Skips at its two ends have separate rows, but the longest time between starts spans both.
- § 7 counts runs and § 6 counts collisions, so § 6 has more if one run meets several.
- A printed list starts at its first row, whatever the screen shows, and has no paging controls. After
  100 rows it says how many collisions are left out, and their minutes, so that it still adds up.
  § 7 gives the runs skipped and held and the minutes waited in the rows that it leaves out.
- In a high-contrast theme, the dial's face and the timelines keep their own paper and inks.
- A name is cut at 24 characters. A blank one is read as "Job A" or "Job B", and two that differ only
  in what doesn't show get those letters after them.
- A link that has lost any of its figures opens the first example, and says so. One with no choice in
  it means that neither job gives way.
- A comma in an interval, a run or a wait may only set off thousands, so `1,440` is read and `1,5`
  isn't.
- Text that can't be read stays in its field, marked as wrong and with its hint, on paper too. They go
  when it's corrected, at Escape in the field, when that figure changes some other way, or when the
  field is disabled. So they outlast a change to an example that has the same figure there.
- A hint floats while its text is first typed. Once the field is left it takes room of its own, and
  covers nothing. It neither takes nor gives up that room in the middle of a press or a drag.
- Changes in a row to one figure are a single step for Back, until the pointer is next pressed.

## The code

In site/src, rules/ has the arithmetic and its proofs, text/ reads and writes times, desk.stet has
the state, and views/ draws the page.

The page uses Stet's look, extra/data_table for the two lists, and toasts. It leaves these parts:

- widgets/tabs, since the examples are links, and none is selected once a number is changed.
- widgets/menus and widgets/combobox, since who gives way is three plain options in a select.
- extra/undo, since the browser's history does that job.
- A toast's Undo button, since the note of what a remedy changed has to stay while it's copied to a
  scheduler, and go as soon as the jobs change again.
- extra/zoomable, since a pattern can last 193 years, which is too much to draw and then magnify.
  The pictures show the part around the first collision.
