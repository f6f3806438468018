// § 7's list, § 6's and the dial are worked out separately. They agree on which runs would collide.
import ../fold { is_clear, turn }
import ../job { Runs, Wait, collide }
import ../pattern { Collision, collisions, pattern_of }
import ../schedule { Schedule, Side }
import ./fate { fate_is_known, fates_repeat, way_of, would_collide }
import ./setbacks { is_set_back, setbacks }

spec fn run_in(entry: Collision, side: Side) -> Int {
  if side == :a { entry.a_run } else { entry.b_run }
}

// The run that gives way in any collision of § 6 is in § 7, or repeats one that is.
pub proof fn each_collision_is_averted(
  schedule: Schedule,
  giver: Side,
  wait: Wait,
  entry: Collision,
) {
  require collisions(schedule.a, schedule.b).has(entry)

  spec way = way_of(schedule, giver, wait)
  spec run = run_in(entry, giver)
  spec original = way.first_run() + (run - way.first_run()) % way.runs_in_pattern()
  claim is_set_back(setbacks(way), original)

  prove collide(way.other, way.job, Runs { i: run_in(entry, giver.other()), j: run }, 0)
  prove would_collide(way, run, 0) and run >= way.first_run()
  fates_repeat(way, original, run, (run - way.first_run()) / way.runs_in_pattern())
  fate_is_known(way, original)
  fate_is_known(way, run)
}

// Any run in § 7 has a collision in § 6.
pub proof fn each_setback_has_its_collision(schedule: Schedule, giver: Side, wait: Wait, run: Int) {
  spec way = way_of(schedule, giver, wait)

  require is_set_back(setbacks(way_of(schedule, giver, wait)), run)

  claim any entry in collisions(schedule.a, schedule.b) { run_in(entry, giver) == run }

  pattern = pattern_of(way.job, way.other)
  prove turn(schedule.a, schedule.b) == turn(schedule.b, schedule.a)
  prove would_collide(way, run, 0) and run < way.first_run() + pattern.a_runs
  prove every runs: Runs {
    if runs.j == run and collide(way.other, way.job, runs, 0) {
      any entry in collisions(schedule.a, schedule.b) { run_in(entry, giver) == run }
    }
  } by {
    // A pattern earlier, the run was over before the other job began. So this collision is new.
    prove runs.i < pattern.b_runs or run < pattern.a_runs
    prove collide(
      schedule.a,
      schedule.b,
      if giver == :a { Runs { i: run, j: runs.i } } else { runs },
      0,
    )
  }
}

pub proof fn nothing_gives_way_just_when_clear(schedule: Schedule, giver: Side, wait: Wait) {
  spec rows = setbacks(way_of(schedule, giver, wait))
  spec listed = collisions(schedule.a, schedule.b)
  claim rows.is_empty() == listed.is_empty() and rows.is_empty() == is_clear(schedule.a, schedule.b)

  if listed.size > 0 { each_collision_is_averted(schedule, giver, wait, listed[0]) }
  if rows.size > 0 {
    each_setback_has_its_collision(schedule, giver, wait, rows[0].run)
  }
}
