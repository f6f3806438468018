import unicode
import ./rules/job { Wait }
import ./rules/schedule { Schedule, Side }

pub const max_name_length = 24
pub const neither = "neither"

pub type JobName = Text where it.char_count() <= max_name_length

// Which job gives way, if either does, and how long it may wait.
pub data Choice { giver: Side? = none, wait: Wait = 0 }

// The word for the choice in a link or a menu.
pub fn Choice.giver_name(self) -> Text {
  if @giver is some(side) { side.name } else { neither }
}

// Everything that the reader has entered. The names are as she typed them.
pub data Problem {
  a_name: JobName,
  b_name: JobName,
  schedule: Schedule,
  choice: Choice = Choice {},
}

pub fn Problem.typed_name(self, side: Side) -> Text {
  if side == :a { @a_name } else { @b_name }
}

// A name without what doesn't show: extra spaces, hidden characters, and how an accent was typed.
fn as_read(name: Str) -> Text {
  visible = unicode.split_where(name, unicode.is_default_ignorable).join("")
  unicode.nfd(unicode.words(visible).join(" "))
}

// What the sentences call a job. It's never blank, and never reads the same as the other job's.
pub fn Problem.name(self, side: Side) -> Text {
  name = @name_or_letter(side)
  is_shared = as_read(name) == as_read(@name_or_letter(side.other()))
  if is_shared { "{name} {side.name.upper_ascii()}" } else { name }
}

fn Problem.name_or_letter(self, side: Side) -> Text {
  name = @typed_name(side)
  if as_read(name).is_empty() { "Job {side.name.upper_ascii()}" } else { name.trim() }
}

// A field's `maxlength` doesn't hold while text is being composed, so the name is cut here too.
pub fn Problem.with_name(self, side: Side, typed: Str) -> Problem {
  claim never panics

  name = typed.first_chars(max_name_length)
  if side == :a { Problem { ..self, a_name: name } } else { Problem { ..self, b_name: name } }
}
