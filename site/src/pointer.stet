// Whether a press is under way, anywhere on the page. Whatever moved then would slip from under it.
pub var is_pressed = false

task follow_presses {
  loop {
    // A tap moves the focus after its pointerup, with a mousedown of its own.
    await Window.wait_for(["pointerdown", "mousedown"])
    @is_pressed = true

    // A menu that the press opened may swallow its end, so a key ends it too.
    await Window.wait_for(["pointerup", "pointercancel", "mouseup", "keyup"])
    @is_pressed = false
  }
}
