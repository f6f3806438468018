// The page's state. All that it shows is derived from one problem, so no two parts can drift apart.
// That problem is kept in the address, so it can be reloaded, shared, and undone with Back.
import router
import ./examples
import ./link
import ./problem { Choice, Problem }
import ./quantity { Quantity }
import ./rules/advice { advise }
import ./rules/advised_start { AdvisedStart }
import ./rules/arcs { shared_arcs }
import ./rules/fold
import ./rules/giving_way/best_start { BestStart }
import ./rules/giving_way/fate { GivingWay, way_of }
import ./rules/giving_way/offers { offers_for }
import ./rules/giving_way/toll { Toll, toll_of }
import ./rules/pattern { collisions, pattern_of }
import ./rules/remedies { Remedy }
import ./rules/schedule { Schedule, Side }
import ./rules/tally { minutes_in_list, minutes_on_dial }

live linked =
  link.read(router.query("a") else "", router.query("b") else "", way: router.query("way"))

pub live is_link_damaged =
  @linked is none and ["a", "b", "way"].any(name => router.query(name) is not none)

pub live current = @linked else examples.all[0].problem

pub live jobs = @current.schedule
pub live turn = fold.turn(@jobs.a, @jobs.b)
pub live spare = fold.spare(@jobs.a, @jobs.b)
pub live is_clear = fold.is_clear(@jobs.a, @jobs.b)
pub live whole = pattern_of(@jobs.a, @jobs.b)
pub live listed = collisions(@jobs.a, @jobs.b)
pub live listed_minutes = minutes_in_list(@listed)
pub live shared = shared_arcs(@jobs.a, @jobs.b)
pub live shared_minutes = minutes_on_dial(@shared)
pub live delays = remedies.delays(@jobs)
pub live advised = advise(@jobs)

// Which job gives way, the rule that it goes by, and what that costs it in each pattern.
pub data Outcome { giver: Side, way: GivingWay, toll: Toll }

pub live choice = @current.choice

// This is none while neither job gives way.
pub live giving_way = @choice.giver.map(giver => {
  way = way_of(@jobs, giver, @choice.wait)
  Outcome { giver, way, toll: toll_of(way) }
})

pub live offered = if @giving_way is none { offers_for(@jobs) } else { List<BestStart>() }

// The runs collide as they're due, but not as they really go.
pub live is_averted = @giving_way is not none and not @is_clear

pub fn rename(side: Side, name: Str) {
  router.step(link.write(@current.with_name(side, name)), name: "{side.name} name")
}

// Changes in a row from the same `control` make one step in the browser's history.
fn reschedule(schedule: Schedule, chosen: Choice, control: Str = "") {
  if schedule != @jobs or chosen != @choice {
    router.step(link.write(Problem { ..@current, schedule, choice: chosen }), name: control)
  }
}

pub fn set_giver(giver: Side?) { reschedule(@jobs, Choice { ..@choice, giver }) }

pub fn set_amount(side: Side, quantity: Quantity, amount: Int) {
  changed = quantity.set_in(@current, side, amount)
  reschedule(changed.schedule, changed.choice, control: "{side.name} {quantity.name}")
}

// Moves all of a job's runs later, or earlier if `minutes` is negative.
pub fn nudge(side: Side, minutes: Int) {
  set_amount(side, :start, @jobs.job(side).moved(minutes).start)
}

// A remedy that was tried on the problem `entered`. It advised `start`, and left the jobs `after`
// and the choice `chosen`.
pub data Trial { entered: Problem, after: Schedule, chosen: Choice, start: AdvisedStart }

var last_trial: Trial? = none

// A remedy can be taken back while the jobs and the choice are as it left them.
pub live trial = if @last_trial is some(last) and last.after == @jobs and last.chosen == @choice {
  @last_trial
} else {
  none
}

fn begin_trial(after: Schedule, chosen: Choice, start: AdvisedStart) {
  @last_trial = Trial { entered: @current, after, chosen, start }
  reschedule(after, chosen)
}

pub fn try_remedy(remedy: Remedy) { begin_trial(remedy.after, @choice, remedy.start) }

// An offer changes the choice too, since nobody gave way before it.
pub fn try_best_start(best: BestStart) {
  begin_trial(best.after, Choice { giver: best.giver, wait: best.wait }, best.start)
}

pub fn undo_remedy() {
  entered = @trial?.entered else return
  reschedule(entered.schedule, entered.choice)
}
