// Helpers for the tests that run the real main on a simulated machine.
import server/scenarios { CommandResult, read_file, set_disk_fault, start_command }
import ./checkpoint
import ./job { Work }
import ./main
import ./model
import ./record { with_crc }
import ./run { Settings }
import ./search { Plan, fresh }

pub fn with_tool(scene: fn()) { scenarios.run(main.main, autostart: false, scene) }

// A command with no arguments runs this plan in short slices, and saves after each. With arguments,
// it's the real main.
pub fn with_frequent_saves(
  plan: Plan,
  results: Path? = none,
  cores: Size = 1,
  slice: Work = forty_steps,
  scene: fn(),
) {
  settings = Settings { folder: "checkpoints", save_every: 0s, results, cores, slice }
  scenarios.run(
    () => if Env.args().is_empty() { main.run_with(plan, settings) } else { main.main() },
    autostart: false,
    scene,
  )
}

// Starts a run on a slow disk, and waits for this much to be said on standard error.
pub fn start_until(said: Str) -> scenarios.HostProcess {
  set_disk_fault(:slow(1s))
  process = start_command("")
  expect scenarios.becomes_true(1h, () => process.stderr().contains(said))
  process
}

// The short plan has one search and one test, of M101. `halfway` is its checkpoint at step 40.
pub const save_file = "checkpoints/M100-101-8bits.save"
pub const copy_file = "checkpoints/M100-101-8bits.copy"
pub const short_plan = Plan { first: 100, last: 101, factor_bits: 8 }
pub const short_command = "100 101 --factor-bits 8"
pub const resuming = "mersenne: resuming at M101, step 40 of 99\n"
pub const forty_steps = 40 * 456  // in the work that a step of M101 is estimated to take
pub const searched = "M101 no factor below 2^8"
pub const composite = "M101 composite residue D0DD748DD7817436"

pub fn halfway() -> List<u8> {
  var search = fresh(short_plan)
  for _ in 0..2 { search.advance(forty_steps, 1) }
  checkpoint.encode(search)
}

pub fn finished(stderr: Str) -> CommandResult {
  CommandResult { stdout: model.output(100, 101, 8), stderr }
}

pub const results_file: Path = "results.txt"
pub const keeping = "--results results.txt"

pub fn text_of(lines: [Text]) -> Text { lines.map(line => "{line}\n").join("") }

pub fn records_of(lines: [Text]) -> Text { text_of(lines.map(line => with_crc(line))) }

pub fn recorded() -> Text {
  read_file("results.txt") else panic("the run has created it")
}

pub fn damaged_checkpoint(file: Str) -> Text { "mersenne: {file} is damaged, and won't be used\n" }

pub fn refuted_prime(exponent: Int) -> Text {
  "mersenne: M{exponent}'s factor and its record as a prime disagree, so that record won't be used\n"
}
