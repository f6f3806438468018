import ../pointer

// Shows `text`, if there is any. It floats over the page, unless it `wants_room` of its own.
pub view Hint(text: Text?, wants_room: Bool) {
  // The text that the page has made room for. If the hint goes during a press, this stays unseen
  // in its place.
  var in_room: Text? = none

  // Taking room or giving it up moves the page, so that waits until no press is under way.
  task settle {
    run while not pointer.is_pressed
    restart on wants_room

    @in_room = if wants_room { text } else { none }
  }

  shown = (text else @in_room) else return

  <p class="hint" class.has-room={@in_room is not none} class.is-gone={text is none} role="status">
    {shown}
  </p>
}
