// The results file. Runs take turns at it, under its lock.
import io
import ./finding { Finding }
import ./mersenne { Exponent }
import ./record
import ./records { Records }
import ./search { Search }
import ./signals

pub type WriteError = damaged_in_memory | disk(io.Error)

data Write { at: Size, text: Text }

pub type Results {
  path: Path?,  // none for a run that keeps no results
  pub readonly records: Records = Records.new(),
  whole_lines: Size = 0,  // how many ended lines have been read or written
  whole_size: Size = 0,   // where they end
  bookmark: io.Bookmark? = none,
  // What this run has written. It's kept from the records, so that a resumed run's lines don't
  // depend on when it first saves.
  added: Set<Finding> = Set(),
  unsynced: Write? = none,                // the last write, if its sync failed
  watched_primes: Set<Exponent> = Set(),  // those in the file that no factor has refuted yet
}

pub fn Results.has_file(self) -> Bool { @path is not none }

// Creates the file if it's missing, and fails unless it can be both read and written.
pub fn Results.open(path: Path?) -> Results {
  claim if succeeds { result.has_file() == (path is not none) }

  var results = Results { path }
  log = io.open_appender(path else return results)
  results.catch_up(log)
  results.bookmark = log.into_bookmark()
  results
}

// Puts the search's finished work safely on disk, and reads what other runs have added.
pub fn Results.keep(edit self, search: Search) {
  claim @has_file() == (old self).has_file()
  claim if succeeds and old @path is not none { io.Appender.sync returned _ }
  claim before io.Appender.add(_, _) { not io.Appender.sync called }
  claim if succeeds { io.Appender.add never failed }

  path = @path else return
  is_whole = @take_turn(path, search) catch e { fail WriteError.disk(e) }
  if not is_whole { fail WriteError.damaged_in_memory }
}

// Returns false if a finding had to be left out, since it was damaged in memory.
fn Results.take_turn(edit self, path: Path, search: Search) -> Bool {
  var log = io.open_appender(path, @bookmark.take())
  @take_back_unsynced(edit log)
  @catch_up(log)
  missing = @missing_from(search)
  intact = missing.filter(finding => finding.is_intact_for(finding.exponent()))
  if not intact.is_empty() {
    // A line that a crash cut short has to be ended first.
    var text = if log.size > @whole_size { "\n" } else { "" }
    for finding in intact { text.add("{record.of(finding)}\n") }
    at = log.size
    log.add(text)
    @unsynced = Write { at, text }
    @whole_lines += text.count("\n")
    @whole_size = log.size
  }

  // Even with nothing added, this run may rely on records that a killed one never synced.
  log.sync()
  @unsynced = none
  for finding in intact {
    @report_disagreement(finding, log.file.name)
    @watch_if_prime(finding)
  }

  @added.extend(intact)
  @bookmark = log.into_bookmark()
  intact.size == missing.size
}

// A failed sync cuts its write off again, unless that fails too. Those bytes would then read back
// as good records, though no later sync would save them.
fn Results.take_back_unsynced(edit self, edit log: io.Appender) {
  write = @unsynced else return
  is_at_end = log.size == write.at + write.text.size
    and log.file.read_exact(write.at, write.text.size) is some(end)
    and end == write.text.bytes
  if is_at_end { log.cut_to(write.at) }
  @unsynced = none
}

fn Results.missing_from(self, search: Search) -> List<Finding> {
  var missing = List<Finding>()
  for exponent, own in search.own_work().work {
    bits = search.plan.factor_bits_for(exponent)
    for finding in own.findings(exponent, bits, @records.about(exponent).depth()) {
      if not @records.shows(finding) and not @added.has(finding) { missing.push(finding) }
    }
  }

  missing.sort_by(finding => finding.exponent())
  missing
}

// A file that was edited or replaced is read from its start, as it is after a turn that failed.
fn Results.catch_up(edit self, log: io.Appender) {
  if log.change is :same { return }
  from = if log.change is :other { 0 } else { @whole_size }
  unread = log.file.read_exact(from, log.size - from) else fail log.file.error(:changed)
  if log.change is :other { self = Results { path: @path } }

  var number = @whole_lines
  for line in unread.split('\n') {
    number += 1
    if signals.is_stopping_at(number) { fail log.file.error(:canceled) }
    @take_in(line.trim_end(), number, log.file.name)
  }

  // A last line with no ending is read again next time, since more may be added to it.
  @whole_lines = number - 1
  if unread.find_last('\n') is some(at) { @whole_size += at + 1 }
}

fn Results.take_in(edit self, line: [u8], number: Size, file: Str) {
  if line.is_empty() or line.starts_with("#") { return }
  finding = record.parse(line) else {
    Log.line("mersenne: line {number} of {file} is damaged, and won't be used")
    return
  }

  @report_disagreement(finding, file)
  @watch_if_prime(finding)
  @records.add(finding)
}

fn Results.report_disagreement(self, finding: Finding, file: Str) {
  exponent = finding.exponent()
  if @records.about(exponent).differs_from(finding) {
    Log.line("mersenne: the tests of M{exponent} in {file} disagree, so none of them will be used")
  }
}

fn Results.watch_if_prime(edit self, finding: Finding) {
  if finding.is_prime() { @watched_primes.add(finding.exponent()) }
}

// Names each prime in the file that has a factor there or in the search, once.
pub fn Results.report_refuted_primes(edit self, search: Search) {
  for exponent in @watched_primes.filter(prime => search.factor_of(prime, @records) is not none) {
    Log.line(
      "mersenne: M{exponent}'s factor and its record as a prime disagree, so that record won't be used"
    )

    @watched_primes.swap_remove(exponent)
  }
}
