import system { FakeStdout }
import ./record

with Stdout = FakeStdout.new()

test "the longest lines fit in one write" {
  line = "M4293418523 composite factor 319062121300774581789324783965665833217"
  finding = record.parse(line) else panic("it divides")
  write(finding.line().repeat(lines_per_write))
  expect finding.line().size == longest_line
}

test "a write that's stopped leaves just the rest of its last line to finish" {
  lines = "M4 composite factor 3\nM11 composite factor 23\nM12 composite factor 3\n"
  size = each(1..lines.size)
  Stdout.write_unbuffered.answer_next(:torn(size))
  var printed = copy lines[..size]
  write(lines) catch failure {
    if failure is :line_cut(rest) { printed.add(rest) }
  }

  expect lines.starts_with(printed) and printed.ends_with("\n")
  expect printed.count("\n") == lines[..size - 1].count("\n") + 1
}
