// The results file. Runs take turns at it, under its lock.
import io
import ./record
import ./records { Records }

pub type Results {
  pub readonly path: Path?,  // none for a run that keeps no results
  pub readonly records: Records = Records.new(),
  whole_lines: Size = 0,  // how many have been passed
  whole_size: Size = 0,   // where they end
}

pub fn Results.unkept() -> Results { Results { path: none } }

// Creates the file if it's missing, and fails unless it can be both read and written.
pub fn Results.open(path: Path?) -> Results {
  var results = Results { path }
  log = io.open_appender(path else return results)
  results.catch_up(log)
  results
}

fn Results.catch_up(edit self, log: io.Appender) {
  unread =
    log.file.read_exact(@whole_size, log.size - @whole_size) else fail log.file.error(:changed)

  var number = @whole_lines
  for line in unread.split('\n') {
    number += 1
    @take_in(line.trim_end(), number, log.file.name)
  }

  @pass(unread)
}

fn Results.take_in(edit self, line: [u8], number: Size, file: Str) {
  if line.is_empty() or line.starts_with("#") { return }
  finding = record.parse(line) else {
    Log.line("mersenne: line {number} of {file} is damaged, and won't be used")
    return
  }

  exponent = finding.exponent()
  if @records.about(exponent).differs_from(finding) {
    Log.line("mersenne: the tests of M{exponent} in {file} disagree, so none of them is used")
  }

  @records.add(finding)
}

// A last line with no ending isn't passed, since more may be added to it.
fn Results.pass(edit self, text: [u8]) {
  last_ending = text.find_last('\n') else return
  @whole_lines += text.count(byte => byte == '\n')
  @whole_size += last_ending + 1
}
