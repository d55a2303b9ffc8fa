fn without(runs: [Change], kind: ChangeKind) -> Text {
  runs.filter(run => run.kind != kind).map(run => run.text).join("")
}

test "both wordings can be read back from the changes" (start: Text, old_end: Text, new_end: Text) {
  (before, after) = (start + old_end, start + new_end)
  runs = changes(before, after)
  expect without(runs, :added) == before and without(runs, :removed) == after
}
