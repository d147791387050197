// Runs a search to its end, prints what it finds, and saves it along the way.
import io
import sockets
import tasks
import ./finding { lines_of }
import ./job { Job, Work }
import ./ledger { KeptTest }
import ./mersenne { Exponent }
import ./output
import ./records { Records }
import ./results { Results }
import ./saves { Saves }
import ./search { Plan, Search }
import ./signals

const max_failed_checks = 3

pub data Settings {
  folder: Path,
  save_every: Duration,
  results: Path? = none,
  cores: Size = 1,
  slice: Work = 20_000_000,
}

pub type Stop =
  | interrupted
  | checks_keep_failing(Exponent)
  | damaged_finding(Exponent)
  | output_lost(io.Error)
  | results_not_kept

// A signal came when only part of a line was printed.
type CutLine { rest: Text }

pub type Run {
  pub readonly search: Search,
  pub readonly results: Results,
  saves: Saves,
  settings: Settings,
}

pub fn Run.resume_or_start(plan: Plan, take results: Results, settings: Settings) -> Run {
  claim if succeeds {
    result.search.plan == plan and result.results.has_file() == (old results).has_file()
  }

  claim if succeeds and (old results).has_file() { not result.search.is_plain() }
  claim if succeeds and plan.last < 5000 and Saves.load returned none {
    (old results).has_file() or plan.factor_only or result.search.is_exact()
  }

  var saves = Saves.new(settings.folder)
  stopped = saves.load(plan)
  is_resumed = stopped is not none
  search = Search.begin(plan, stopped, results.has_file(), results.records)
  if is_resumed and not tasks.is_canceled() { Log.line("mersenne: resuming {progress(search)}") }
  Run { search, results, saves, settings }
}

// A resumed search's earlier findings are printed again, so the output is always whole.
pub fn Run.to_end(edit self) {
  claim @search.plan == old @search.plan
  claim if (old @search).is_exact() { @search.is_exact() }

  // A search that's done has a finding for each exponent, in order. Just their lines are printed.
  claim if succeeds {
    @search.is_done() and io.printed() == lines_of(@search.findings)
  }

  // Saved work is only thrown away once all of its lines are out.
  claim before Saves.remove(_, done, _) {
    done.plan == old @search.plan and Run.work_until_done returned _
  }

  // Nor is it thrown away until the results file has what the search has finished.
  claim before Saves.remove(_, _, _) {
    last Results.keep(file, recorded) returned _
      and recorded.is_done()
      and file.has_file() == (old @results).has_file()
  }

  // Nor while the search holds a test's steps, unless the number has a factor.
  claim before Saves.remove(_, done, records) {
    every exponent, own in done.own_work().work {
      own.test is not :unfinished(state)
        or state.steps == 0
        or own.factor is not none
        or records.about(exponent).factor is not none
    }
  }

  @results.report_refuted_primes(@search)
  @work_or_save()
  @record_or_save()
  @keep_or_remove_checkpoint()
}

// Whatever stops the work, it's saved first.
fn Run.work_or_save(edit self) {
  @work_until_done() catch failure {
    match failure {
      Stop(stop) => {
        @save()
        fail stop
      }
      CutLine(cut) => {
        @finish_line_and_save(cut.rest)
        fail Stop.interrupted
      }
    }
  }
}

fn Run.work_until_done(edit self) {
  claim @search.plan == old @search.plan
  claim @results.has_file() == (old @results).has_file()
  claim if (old @search).is_exact() { @search.is_exact() }
  claim if succeeds {
    @search.is_done() and io.printed() == lines_of(@search.findings)
  }

  var printed = 0, saved_at = Clock.monotonic()
  loop {
    invariant printed <= @search.findings.size
      and io.printed() == lines_of(@search.findings[..printed])

    @search.replace_refuted_primes(printed, @results.records)
    print_findings(@search, printed, proof_only(@results.records))
    proof finding.lines_split(@search.findings, printed)
    prove io.printed() == lines_of(@search.findings)
    spec shown = @search.findings
    printed = @search.findings.size
    if @search.is_done() { return }

    if signals.is_stopping() { fail Stop.interrupted }
    @search.advance(@settings.slice, @settings.cores, @results.records)
    for job in @search.jobs { report_failed_check(job) }
    if not @search.is_done() and Clock.monotonic() - saved_at >= @settings.save_every {
      @save()
      saved_at = Clock.monotonic()
    }

    prove identical(@search.findings[..printed], shown)
  }
}

// A second Ctrl-C mustn't end the run before the line is whole or the warning is out. That follows
// the save, since standard error may be held up by the same reader.
fn Run.finish_line_and_save(edit self, rest: Str) {
  sockets.ignore_signals([:int], () => {
    is_whole = output.finish_line(rest)
    @save()
    if not is_whole {
      Log.line("mersenne: output was lost: its last line is cut short")
    }
  })
}

// Finished work that can't be recorded stays in the checkpoint, for the next run to record.
fn Run.record_or_save(edit self) {
  if @keep_results() { return }
  @save_checkpoint()
  fail Stop.results_not_kept
}

// A run that's done needs its checkpoint only for unfinished tests, whose lines came from records.
fn Run.keep_or_remove_checkpoint(edit self) {
  own_tests = @search.own_work().tests_to_keep(@results.records)
  if own_tests.is_empty() { return @remove_checkpoint() }
  @search.drop_useless_tests(@results.records)
  @save_checkpoint()
  report_kept(own_tests)
}

// It stays after all if another run has saved such tests in it.
fn Run.remove_checkpoint(self) {
  other_tests = tasks.uncanceled(forever, () => @saves.remove(@search, @results.records)) catch e {
    Log.line("mersenne: couldn't remove the checkpoint: {e}")
    return
  }

  report_kept(other_tests)
}

fn report_kept(tests: [KeptTest]) {
  for test in tests {
    Log.line(
      "mersenne: kept the unfinished test of M{test.exponent}, at step {test.steps}. A run without --results resumes it"
    )
  }
}

// A failure is only reported, since stopping would throw away the work that wasn't saved.
fn Run.save(edit self) {
  claim @results.has_file() == (old @results).has_file()

  // Saving takes several copies of each residue, for which this makes room.
  @search.drop_squarers()
  _ = @keep_results()
  @save_checkpoint()
}

// Returns false if that failed. The work is still in the search, so the next call tries it again.
fn Run.keep_results(edit self) -> Bool {
  var is_kept = true
  tasks.uncanceled(forever, () => @results.keep(@search)) catch failure {
    match failure {
      :damaged_in_memory => Log.line("mersenne: couldn't record: a finding in memory is damaged")
      :disk(e) => Log.line("mersenne: couldn't record: {e}")
    }

    is_kept = false
  }

  @results.report_refuted_primes(@search)
  is_kept
}

fn Run.save_checkpoint(edit self) {
  saved = tasks.uncanceled(forever, () => @saves.save(@search)) catch failure {
    match failure {
      :damaged_in_memory => Log.line("mersenne: couldn't save: the state in memory is damaged")
      :disk(e) => Log.line("mersenne: couldn't save: {e}")
    }

    return
  }

  Log.line(match saved {
    :alone => "mersenne: saved {progress(@search)}"
    :with_other_work => "mersenne: saved {progress(@search)}, and kept work that's further on"
    :not_needed => "mersenne: didn't save, since the checkpoint is further on"
  })
}

fn progress(search: Search) -> LogLine {
  job = search.jobs.first() else return "after M{search.plan.first + search.findings.size - 1}"
  match job.stage {
    :factoring(ks) => "at M{job.exponent}, candidate {ks.next} of {ks.end - 1}"
    :testing(good, _) => "at M{job.exponent}, step {good.steps} of {job.exponent - 2}"
    :done(_) => "after M{job.exponent}"
  }
}

fn print_findings(search: Search, from: Size, records: ProofOnly<Records>) {
  proved require search.calls_no_factored_number_prime(from, records)
  require from <= search.findings.size
  claim if succeeds { io.printed() == lines_of(search.findings[from..]) }

  var next = from
  while next < search.findings.size {
    invariant from <= next <= search.findings.size
      and io.printed() == lines_of(search.findings[from..next])

    end = min(next + output.lines_per_write, search.findings.size)
    for at in next..end {
      exponent = search.plan.first + at
      if signals.is_stopping_at(at + 1) { fail Stop.interrupted }
      if not search.findings[at].is_intact_for(exponent) { fail Stop.damaged_finding(exponent) }
    }

    output.write(finding.lines(search.findings[next..end])) catch failure {
      match failure {
        :interrupted => fail Stop.interrupted
        :line_cut(rest) => fail CutLine { rest }
        :lost(e) => fail Stop.output_lost(e)
      }
    }

    proof finding.lines_split(search.findings[from..end], next - from)
    next = end
  }
}

fn report_failed_check(job: Job) {
  if job.failed_checks >= max_failed_checks { fail Stop.checks_keep_failing(job.exponent) }
  if job.failed_checks > 0 {
    Log.line("mersenne: M{job.exponent} failed a check, and goes back to its last good state")
  }
}
