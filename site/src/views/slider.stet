// The slider under a field, which has to tell a drag from a swipe that only means to scroll.
import ../quantity { Quantity }

// A finger that has landed on a slider, and may only mean to scroll. The browser would already have
// moved the knob to `stop`.
data Finger { stop: Int? = none, is_going_sideways: Bool = false }

// A finger changes nothing until it slides sideways, or lifts without having scrolled.
pub view Slider(quantity: Quantity, label: Str, amount: Int, is_disabled: Bool, on.set: Int) {
  var landing = (0.0, 0.0)
  var finger: Finger? = none

  fn move_to(stop: Int) {
    if @finger is some(finger) {
      @finger = Finger { ..finger, stop }
    } else {
      on.set(quantity.stops()[stop])
    }
  }

  // In a tie the browser may yet scroll, so sideways has to win by a pixel.
  fn follow(event: PointerEvent) {
    last = @finger else return
    (across, down) = (event.client_x - @landing.0, event.client_y - @landing.1)
    @finger = Finger { ..last, is_going_sideways: across.abs() > down.abs() + 1.0 }
  }

  // Between two stops the thumb already rests on the lower, so the browser would step past it.
  fn step_down(event: KeyEvent) {
    stop = quantity.stops()[quantity.stop_for(amount)]
    if stop == amount { return }
    event.prevent_default()
    on.set(stop)
  }

  // The first touchmove comes as the browser chooses whether to scroll. If it does, the pointer's
  // events stop, and only the touch's go on.
  <input
    type="range"
    aria-label="{label}, slider"
    aria-valuetext={quantity.write(amount)}
    disabled={is_disabled}
    min="0"
    max={quantity.stops().size - 1}
    value={quantity.stop_for(amount)}
    on.input={move_to(value)}
    on.keydown={if event.key is "ArrowLeft" | "ArrowDown" { step_down(event) }}
    on.pointerdown={@landing = (event.client_x, event.client_y)}
    on.pointermove={follow(event)}
    on.pointerup={if @finger.take()?.stop is some(tapped) { move_to(tapped) }}
    on.touchstart={@finger = Finger {}}
    on.touchmove={if @finger?.is_going_sideways == true { @finger = none }}
    on.touchend={@finger = none}
    on.touchcancel={@finger = none}
  />
}
