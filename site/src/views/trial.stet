import ../desk
import ../quantity { Quantity, job_quantities }
import ../rules/job { week }
import ../rules/schedule { Side }
import ../text/words
import ./buttons { PutBackButton }
import ./typesetting { Name }

// The run that's entered for a `start` past day 7. If a job repeats every few minutes, the run
// before its round start may be past day 7 too.
fn run_entered(side: Side, start: Int) -> Str {
  if start - desk.jobs.job(side).interval < week {
    "the run before it"
  } else {
    "the last run of day 7"
  }
}

pub fn past_day_7(side: Side, start: Int) -> Text {
  "That is past day 7, so the page will enter {run_entered(side, start)} as the first."
}

fn change_text(quantity: Quantity, was: Int, now: Int) -> Text {
  if quantity == :start {
    return "first starts at {words.moment(now)}, not {words.moment(was)}"
  }

  "{quantity.label} {words.minutes(now)}, not {was.with_commas()}"
}

// Says what a remedy changed, so that it can be copied to the real scheduler or taken back.
pub view TrialNote() {
  trial = desk.trial else return
  (earlier, chosen) = (trial.entered.choice, trial.chosen)

  <div class="trial">
    for side in Side.all {
      if chosen.giver == side and earlier.giver != side {
        <span><Name side={side}/> " now gives way, where neither did. "</span>
      }
      if chosen.giver == side and earlier.wait != chosen.wait {
        <span><Name side={side}/> " now {change_text(:wait, earlier.wait, chosen.wait)}. "</span>
      }
      for quantity in job_quantities {
        (was, now) =
          (quantity.amount_in(trial.entered, side), quantity.amount_in(desk.current, side))
        if was != now {
          <span><Name side={side}/> " now {change_text(quantity, was, now)}. "</span>
        }
      }
      if side == trial.delayed and trial.start >= week {
        <span>
          "The delay is to {words.moment(trial.start)}. "
          "That is past day 7, so the page has entered {run_entered(side, trial.start)}. "
        </span>
      }
    }
    <PutBackButton/>
  </div>
}
