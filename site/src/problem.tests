import ./examples

fn called(first: Str, second: Str) -> List<Text> {
  entered = examples.all[0].problem.with_name(:a, first).with_name(:b, second)
  Side.all.map(side => entered.name(side))
}

test "names that differ only by a doubled space get their letters" {
  expect called("Db sync", "Db  sync")[0] == "Db sync A"
}

// What can be typed or pasted beside a word, and not be noticed.
table Unseen     | text: Str {
  nothing        | ""
  space          | " "
  tab            | "\t"
  no_break_space | "\u{a0}"
  wide_space     | "\u{3000}"
  zero_width     | "\u{200b}"
  soft_hyphen    | "\u{ad}"
  direction_mark | "\u{200e}"
}

data Spelling { before: Unseen, between: Unseen, after: Unseen, is_accent_apart: Bool }

fn Spelling.with_word(self, word: Str) -> Text {
  first = if @is_accent_apart { "Cafe\u{301}" } else { "Caf\u{e9}" }
  "{@before.text}{first} {@between.text}{word}{@after.text}"
}

test "names get their letters just when they look alike" (one: Spelling, other: Spelling) {
  (word, is_alike) = each(("sync", true), ("sink", false))
  names = called(one.with_word("sync"), other.with_word(word))
  expect names[0].ends_with(" A") == is_alike and names[1].ends_with(" B") == is_alike
}

test "a name that shows nothing is replaced" (one: Unseen, other: Unseen) {
  expect called("{one.text}{other.text}", "Report") == ["Job A", "Report"]
}
