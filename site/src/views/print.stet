// The pieces that the book's text is set with.
import ../desk
import ../rules/schedule { Side }

// A job's name, in the ink of its arc.
pub view Name(side: Side) {
  <bdi class="name job-{side.name}">{desk.current.name(side)}</bdi>
}
