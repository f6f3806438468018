import ./examples

fn called(first: Str, second: Str) -> List<Text> {
  entered = examples.all[0].problem.with_name(:a, first).with_name(:b, second)
  Side.all.map(side => entered.name(side))
}

test "names that differ only by a doubled space get their letters" {
  expect called("Db sync", "Db  sync")[0] == "Db sync A"
}
