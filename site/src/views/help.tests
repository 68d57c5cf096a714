import ../reading/manuscript

test "every example in the help is read, and adds up" {
  lines = topics.flat_map(topic => topic.examples)
  checks = manuscript.read(lines.map(line => line[..]), []).pattern.check(2)
  expect checks.filter_map(check => check.after())
    == [48, 48, 46, 50, 42, 36, 24, 24, 48, 46, 46, 48, 46, 46, 46, 46, 50, 50]
  expect checks.all(check => check is not :unchecked(_) and check.mismatch() is none)
}
