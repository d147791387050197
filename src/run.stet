// Runs a search to its end, prints what it finds, and saves it along the way.
import io
import sockets
import tasks
import ./finding { lines_of }
import ./job { Job, Work }
import ./mersenne { Exponent }
import ./output
import ./records { Records }
import ./results { Results }
import ./saves { Saves }
import ./search { Plan, Search }
import ./signals

const max_failed_checks = 3

pub data Settings {
  folder: Path,
  save_every: Duration,
  results: Path? = none,
  cores: Size = 1,
  slice: Work = 20_000_000,
}

pub type Stop =
  | interrupted
  | interrupted_in_line(rest: Text)
  | checks_keep_failing(Exponent)
  | damaged_finding(Exponent)
  | output_lost(io.Error)
  | results_not_kept

pub fn resume_or_start(plan: Plan, results: Results, edit saves: Saves) -> Search {
  claim if succeeds { result.plan == plan }
  claim if succeeds and results.path is not none { not result.is_plain() }
  claim if succeeds and plan.last < 5000 and Saves.load returned none {
    results.path is not none or plan.factor_only or result.is_exact()
  }

  stopped = saves.load(plan)
  is_resumed = stopped is not none
  search =
    Search.begin(plan, stopped, has_results: results.path is not none, records: results.records)
  if is_resumed and not tasks.is_canceled() { Log.line("mersenne: resuming {progress(search)}") }
  search
}

// A resumed search's earlier findings are printed again, so the output is always whole.
pub fn to_end(edit search: Search, edit results: Results, edit saves: Saves, settings: Settings) {
  claim search.plan == old search.plan
  claim if (old search).is_exact() { search.is_exact() }

  // A search that's done has a finding for each exponent, in order. Just their lines are printed.
  claim if succeeds {
    search.is_done() and io.printed() == lines_of(search.findings)
  }

  // Saved work is only thrown away once all of its lines are out.
  claim before Saves.remove(_, done, _) {
    done.plan == old search.plan and work_until_done returned _
  }

  // Nor is it thrown away until the results file has what the search has finished.
  claim before Saves.remove(_, _, _) {
    last Results.keep(file, kept) returned _
      and kept.is_done()
      and (file.path is none) == (old results.path is none)
  }

  // Nor while the search holds a test's steps, unless the number has a factor.
  claim before Saves.remove(_, done, records) {
    every exponent, own_work in done.own_work().work {
      own_work.test is not :unfinished(state)
        or state.steps == 0
        or own_work.factor is not none
        or records.about(exponent).factor is not none
    }
  }

  results.report_refuted_primes(search)
  work_until_done(edit search, edit results, edit saves, settings) catch stop {
    if stop is :interrupted_in_line(rest) {
      // A second Ctrl-C mustn't end the run before the line is whole or the warning is out. That
      // follows the save, since standard error may be held up by the same reader.
      sockets.ignore_signals([:int], () => {
        is_whole = output.finish_line(rest)
        save(edit search, edit results, edit saves)
        if not is_whole {
          Log.line("mersenne: output was lost: its last line is cut short")
        }
      })
    } else {
      save(edit search, edit results, edit saves)
    }

    fail stop
  }

  if not keep_results(search, edit results) {
    save_checkpoint(search, edit saves)
    fail Stop.results_not_kept
  }

  var kept = search.own_work().tests_to_keep(results.records)
  if kept.is_empty() {
    kept = tasks.uncanceled(forever, () => saves.remove(search, results.records)) catch e {
      Log.line("mersenne: couldn't remove the checkpoint: {e}")
      return
    }
  } else {
    search.drop_useless_tests(results.records)
    save_checkpoint(search, edit saves)
  }

  for test in kept {
    Log.line(
      "mersenne: kept the unfinished test of M{test.exponent}, at step {test.steps}. A run without --results resumes it"
    )
  }
}

fn work_until_done(
  edit search: Search,
  edit results: Results,
  edit saves: Saves,
  settings: Settings,
) {
  claim search.plan == old search.plan
  claim (results.path is none) == (old results.path is none)
  claim if (old search).is_exact() { search.is_exact() }
  claim if succeeds {
    search.is_done() and io.printed() == lines_of(search.findings)
  }

  var printed = 0, saved_at = Clock.monotonic()
  loop {
    invariant printed <= search.findings.size
      and io.printed() == lines_of(search.findings[..printed])

    search.replace_refuted_primes(printed, results.records)
    print_findings(search, printed, proof_only(results.records))
    proof finding.lines_split(search.findings, printed)
    prove io.printed() == lines_of(search.findings)
    spec shown = search.findings
    printed = search.findings.size
    if search.is_done() { return }

    if signals.is_stopping() { fail Stop.interrupted }
    search.advance(settings.slice, settings.cores, results.records)
    for job in search.jobs { report_failed_check(job) }
    if not search.is_done() and Clock.monotonic() - saved_at >= settings.save_every {
      save(edit search, edit results, edit saves)
      saved_at = Clock.monotonic()
    }

    prove identical(search.findings[..printed], shown)
  }
}

// A failure is only reported, since stopping would throw away the work that wasn't saved.
fn save(edit search: Search, edit results: Results, edit saves: Saves) {
  claim (results.path is none) == (old results.path is none)

  // Saving takes several copies of each residue, for which this makes room.
  search.drop_squarers()
  _ = keep_results(search, edit results)
  save_checkpoint(search, edit saves)
}

// Returns false if that failed. The work is still in the search, so the next call tries it again.
fn keep_results(search: Search, edit results: Results) -> Bool {
  var is_kept = true
  tasks.uncanceled(forever, () => results.keep(search)) catch failure {
    match failure {
      :damaged_in_memory => Log.line("mersenne: couldn't record: a finding in memory is damaged")
      :disk(e) => Log.line("mersenne: couldn't record: {e}")
    }

    is_kept = false
  }

  results.report_refuted_primes(search)
  is_kept
}

fn save_checkpoint(search: Search, edit saves: Saves) {
  saved = tasks.uncanceled(forever, () => saves.save(search)) catch failure {
    match failure {
      :damaged_in_memory => Log.line("mersenne: couldn't save: the state in memory is damaged")
      :disk(e) => Log.line("mersenne: couldn't save: {e}")
    }

    return
  }

  Log.line(match saved {
    :alone => "mersenne: saved {progress(search)}"
    :with_other_work => "mersenne: saved {progress(search)}, and kept work that's further on"
    :not_needed => "mersenne: didn't save, since the checkpoint is further on"
  })
}

fn progress(search: Search) -> LogLine {
  job = search.jobs.first() else return "after M{search.plan.first + search.findings.size - 1}"
  match job.stage {
    :factoring(ks) => "at M{job.exponent}, candidate {ks.next} of {ks.end - 1}"
    :testing(good, _) => "at M{job.exponent}, step {good.steps} of {job.exponent - 2}"
    :done(_) => "after M{job.exponent}"
  }
}

fn print_findings(search: Search, from: Size, records: ProofOnly<Records>) {
  proved require search.calls_no_factored_number_prime(from, records)
  require from <= search.findings.size
  claim if succeeds { io.printed() == lines_of(search.findings[from..]) }

  var next = from
  while next < search.findings.size {
    invariant from <= next <= search.findings.size
      and io.printed() == lines_of(search.findings[from..next])

    end = min(next + output.lines_per_write, search.findings.size)
    for at in next..end {
      exponent = search.plan.first + at
      if signals.is_stopping_at(at + 1) { fail Stop.interrupted }
      if not search.findings[at].is_intact_for(exponent) { fail Stop.damaged_finding(exponent) }
    }

    output.write(finding.lines(search.findings[next..end])) catch failure {
      fail match failure {
        :interrupted => Stop.interrupted
        :line_cut(rest) => Stop.interrupted_in_line(rest)
        :lost(e) => Stop.output_lost(e)
      }
    }

    proof finding.lines_split(search.findings[from..end], next - from)
    next = end
  }
}

fn report_failed_check(job: Job) {
  if job.failed_checks >= max_failed_checks { fail Stop.checks_keep_failing(job.exponent) }
  if job.failed_checks > 0 {
    Log.line("mersenne: M{job.exponent} failed a check, and goes back to its last good state")
  }
}
