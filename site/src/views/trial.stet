import ../desk
import ../quantity { Quantity, job_quantities }
import ../rules/schedule { Side }
import ../text/words
import ./advised_start { HasEntered }
import ./buttons { PutBackButton }
import ./typesetting { Name }

fn change_text(quantity: Quantity, was: Int, now: Int) -> Text {
  if quantity == :start {
    return "first starts at {words.moment(now)}, not {words.moment(was)}"
  }

  "{quantity.label} {words.minutes(now)}, not {was.with_commas()}"
}

// Says what a remedy changed, so that it can be copied to the real scheduler or taken back.
pub view TrialNote() {
  trial = desk.trial else return
  (earlier, chosen) = (trial.entered.choice, trial.chosen)

  <div class="trial">
    for side in Side.all {
      if chosen.giver == side and earlier.giver != side {
        <span><Name side={side}/> " now gives way, where neither did. "</span>
      }
      if chosen.giver == side and earlier.wait != chosen.wait {
        <span><Name side={side}/> " now {change_text(:wait, earlier.wait, chosen.wait)}. "</span>
      }
      for quantity in job_quantities {
        (was, now) =
          (quantity.amount_in(trial.entered, side), quantity.amount_in(desk.current, side))
        if was != now {
          <span><Name side={side}/> " now {change_text(quantity, was, now)}. "</span>
        }
      }
      if side == trial.start.side { <HasEntered start={trial.start}/> }
    }
    <PutBackButton/>
  </div>
}
