// The buttons that try a remedy, and the one that takes it back.
import ../desk
import ../rules/remedies { Remedy }
import ../text/words

pub view DelayButton(remedy: Remedy) {
  <button class="try delay" on.click={desk.try_remedy(remedy)}>
    "Delay {desk.current.name(remedy.delayed)} by {words.minutes(remedy.delay)}"
  </button>
}

pub view TryButton(described_by: HtmlName, on.press) {
  <FirstClickButton class="try" aria-describedby={described_by} on.press={on.press()}>
    "Try it"
  </FirstClickButton>
}

pub view PutBackButton() {
  <FirstClickButton class="link" on.press={desk.undo_remedy()}>"Put it back"</FirstClickButton>
}

// Trying a remedy reworks the page, and may bring one of these under the pointer. The rest of a
// double click mustn't press it.
view FirstClickButton(children: view(), on.press, ...button) {
  <button ... on.click={if event.click_count < 2 { on.press() }}>
    children()
  </button>
}
