import browser
import router
import widgets/toasts
import ../desk

action copy_link() {
  skip if running

  if await Clipboard.write("{window.origin}{router.url}") {
    toasts.show("The link is copied.")
  } else {
    toasts.show("This browser wouldn't copy it. The address bar has the same link.", kind: :error)
  }
}

pub view Colophon() {
  <footer class="colophon">
    <p>
      "Time is counted in whole minutes from the midnight that begins day 1, on a clock that "
      "never changes for summer. Every run is taken to start on time"
      if desk.giving_way is not none { " unless it gives way" }
      ", and to last as long as stated."
    </p>
    <div class="choices">
      <button class="try" on.click={copy_link()}>"Copy a link to this working"</button>
      <button class="try" on.click={Window.print()}>"Print it"</button>
    </div>
    <toasts.ToastList/>
  </footer>
}
