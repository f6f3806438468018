import ../desk
import ../rules/advice { advise }
import ../text/words
import ./print { Name }
import ./trial { DelayButton, TrialNote }

// The result in brief, for a reader who won't stay for the working.
pub view Answer() {
  live advised = advise(desk.jobs)

  <section class="answer" class.is-clear={desk.is_clear} aria-live="polite" tabindex="-1">
    <h2>"Answer"</h2>
    if desk.listed.first() is some(first) {
      <p class="verdict">
        match @advised {
          :delay(best) => {
            "They collide. Start " <Name side={best.delayed}/> " "
            <strong>"{words.minutes(best.delay)} later"</strong> ", and they never will."
          }
          :cut(minutes) => {
            "They collide, and no start time can part them. Together the runs must be "
            <strong>"{words.minutes(minutes)} shorter"</strong> "."
          }
        }
      </p>
      <p>
        "The first collision is at {words.moment(first.from)}. "
        "They meet {words.times(desk.listed.size)} in every {words.span(desk.whole.length)}."
      </p>
      if @advised is :delay(best) {
        <DelayButton remedy={best}/>
      } else {
        <button
          class="try"
          on.click={
            Window.scroll_to("article-5")
            Window.focus("article-5")
          }
        >
          "See what can be done"
        </button>
      }
    } else {
      <p class="verdict">
        "They " <strong>"never collide"</strong> ". Leave both start times just as they are."
      </p>
      <p>"The whole pattern lasts {words.span(desk.whole.length)}, and is clear throughout."</p>
      <TrialNote/>
    }
  </section>
}
