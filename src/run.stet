// Runs a search to its end, and prints what it finds.
import io
import ./job { Job, Work }
import ./mersenne { Exponent }
import ./search { Search }

const max_failed_checks = 3

pub data Settings { cores: Size = 1, slice: Work = 20_000_000 }

pub type Stop = checks_keep_failing(Exponent) | output_lost(io.Error)

pub fn to_end(edit search: Search, settings: Settings) {
  var printed = 0
  while not search.is_done() {
    search.advance(settings.slice, settings.cores)
    print_findings(search, printed)
    printed = search.findings.size
    for job in search.jobs { report_failed_check(job) }
  }
}

fn print_findings(search: Search, from: Size) {
  if from == search.findings.size { return }
  lines = search.findings[from..].map(finding => finding.line()).join("")
  io.write_stdout(lines) catch e { fail Stop.output_lost(e) }
}

fn report_failed_check(job: Job) {
  if job.failed_checks >= max_failed_checks { fail Stop.checks_keep_failing(job.exponent) }
  if job.failed_checks > 0 {
    Log.line("mersenne: M{job.exponent} failed a check, and goes back to its last good state")
  }
}
