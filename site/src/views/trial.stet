import ../desk
import ../quantity { Quantity }
import ../rules/job { week }
import ../rules/remedies { Remedy }
import ../rules/schedule { Side }
import ../text/words
import ./print { Name }

pub view DelayButton(remedy: Remedy) {
  <button class="try delay" on.click={desk.try_remedy(remedy)}>
    "Delay {desk.current.name(remedy.delayed)} by {words.minutes(remedy.delay)}"
  </button>
}

fn change_text(which: Quantity, was: Int, now: Int) -> Text {
  if which == :start {
    return "first starts at {words.moment(now)}, not {words.moment(was)}"
  }

  "{which.field.label} {words.minutes(now)}, not {was.with_commas()}"
}

// Says what a remedy changed, so that it can be copied to the real scheduler or taken back.
pub view TrialNote() {
  trial = desk.trial else return
  remedy = trial.remedy

  <div class="trial">
    for side in Side.all {
      for which in Quantity.all {
        (was, now) = (which.of_job(trial.entered.job(side)), which.of_job(desk.jobs.job(side)))
        if was != now {
          <span><Name side={side}/> " now {change_text(which, was, now)}. "</span>
        }
      }
      if side == remedy.delayed and remedy.delayed_start() >= week {
        <span>
          "The delay is to {words.moment(remedy.delayed_start())}. "
          "That is past day 7, so the page has entered the run before it. "
        </span>
      }
    }
    // This appears where the remedy's button was, so the rest of a double click mustn't press it.
    <button class="link" on.click={if event.click_count < 2 { desk.undo_remedy() }}>
      "Put it back"
    </button>
  </div>
}
