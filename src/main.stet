// mersenne FIRST [LAST] [OPTIONS]
import cli
import cores
import file_changes
import io
import sockets
import tasks
import ./checkpoint
import ./lucas_lehmer { State }
import ./mersenne { Exponent }
import ./outcome { Outcome }
import ./record
import ./results { Results }
import ./run { Run, Settings, Stop }
import ./saves { Saves }
import ./search { Plan }
import ./trial { Bits }

const interrupted: u8 = 130

// Tests whether 2^p - 1 is prime, for each exponent p from FIRST to LAST.
data Options {
  first: Exponent,
  last: Exponent?,            // the same as FIRST if it's left out
  factor_bits: Bits?,         // try factors below 2^N (by default, N grows with the exponent)
  factor_only: Bool,          // search for factors, and test nothing
  results: cli.File?,         // a file that keeps finished work, so that it's never done again
  checkpoints: cli.File?,     // the folder for saved progress (default: checkpoints)
  save_every: Duration = 1m,  // how often to save progress
} where first <= (last else first), "LAST is below FIRST"

Options is cli.Cli {
  first as "FIRST",
  last as "LAST",
  factor_bits as "--factor-bits N",
  factor_only as "--factor-only",
  results as "--results FILE",
  checkpoints as "--checkpoints DIR",
  save_every as "--save-every TIME"
}

// Nothing else is printed among the findings, and the command line only prints its help.
claim never uses Stdout except [Run.to_end, cli.read, cli.report]

// Nothing is removed but a finished run's checkpoint.
claim never uses io.remove
claim never uses file_changes.Snapshot.remove_if_unchanged except [Saves.remove]
claim never uses Saves.remove except [Run.to_end]

// The results file is only ever added to, except to take back a write that failed.
claim never uses files except [
  Saves.load,
  Saves.save,
  Saves.remove,
  io.open_appender,
  io.File.read_exact,
  io.Appender.add,
  io.Appender.sync,
  results.Results.take_back_unsynced,
  io.Appender.into_bookmark,
]

// Only reading a checkpoint or a record gives a state or a verdict that this run didn't work out.
claim never uses State.from_parts except [checkpoint.restore]
claim never uses Outcome.from_parts except [checkpoint.restore]
claim never uses Outcome.of_unsealed_composite except [checkpoint.restore]
claim never uses Outcome.of_record except [record.parse]

fn main() -> u8 {
  options = cli.read<Options>("mersenne") catch e { return cli.report(e) }
  plan = Plan {
    first: options.first,
    last: options.last else options.first,
    factor_bits: options.factor_bits,
    factor_only: options.factor_only,
  }

  folder: Path = if options.checkpoints is some(named) { named.path() } else { "checkpoints" }
  until_signal(() => run_plan(plan, Settings {
    folder,
    save_every: options.save_every,
    results: options.results?.path(),
    cores: cores.count(),
  }))
}

// A signal lets the run end its slice and save, however long that takes. A second Ctrl-C doesn't.
fn until_signal(work: fn() -> u8) -> u8 {
  (exit_code, received) = sockets.until_signal([:int, :term, :hup], forever, work)
  if received is some(signal) { Signals.exit_with_signal(signal) }
  exit_code
}

fn run_plan(plan: Plan, settings: Settings) -> u8 {
  // It exits with 0 only if the search for this plan was run to its end.
  claim before Run.to_end(run) { run.search.plan == plan and not Run.to_end called }
  claim before Run.to_end(run) { run.results.has_file() == (settings.results is not none) }
  claim if result == 0 { Run.to_end returned _ }

  // A run that has records keeps a ledger, so `to_end` compares its primes with factors.
  claim before Run.to_end(run) { settings.results is none or not run.search.is_plain() }

  // A fresh run of short numbers starts with nothing false, and `to_end` keeps it so.
  claim before Run.to_end(run) {
    plan.last >= 5000
      or not Saves.load returned none
      or settings.results is not none
      or plan.factor_only
      or run.search.is_exact()
  }

  results = Results.open(settings.results) catch e {
    if e.reason is :canceled { return interrupted }
    return io.report(2, "mersenne: can't use the results file: {e}")
  }

  var run = Run.resume_or_start(plan, results, settings) catch e {
    if e.reason is :canceled { return interrupted }
    return io.report(2, "mersenne: can't read the checkpoint: {e}")
  }

  // The run has done nothing yet, so it has nothing to save.
  if tasks.is_canceled() { return interrupted }

  run.to_end() catch stop { return report(stop) }
  0
}

// Returns the exit code.
fn report(stop: Stop) -> u8 {
  match stop {
    :interrupted => interrupted
    :checks_keep_failing(exponent) =>
      io.report(1, "mersenne: M{exponent} keeps failing its checks, so this machine may be faulty")
    :damaged_finding(exponent) =>
      io.report(1, "mersenne: M{exponent}'s finding was damaged, so this machine may be faulty")
    :output_lost(e) => io.report(3, "mersenne: output was lost: {e}")
    :results_not_kept =>
      io.report(3, "mersenne: some results aren't recorded. Run it again to record them")
  }
}
