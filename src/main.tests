// These tests run the real main on a simulated machine.
import server/scenarios {
  CommandResult, check_concurrent, power_loss, read_file, read_file_bytes, remove_file, run_command,
  set_disk_fault, start_command, write_file,
}
import u128 { U128 }
import ./checkpoint
import ./factor
import ./faults
import ./finding { Finding }
import ./lucas_lehmer { State }
import ./model
import ./outcome
import ./run { run_of }
import ./scenes {
  copy_file, composite, damaged_checkpoint, finished, forty_steps, halfway, keeping, recorded,
  records_of, refuted_prime, results_file, resuming, save_file, searched, short_command, short_plan,
  start_until, with_frequent_saves, with_tool,
}
import ./search { Search, at_stage, fresh, resume }
import ./survivor { Survivor }

// Does what main would with a command line that could give these settings.
pub fn run_with(plan: Plan, settings: Settings) -> u8 {
  until_signal(() => run_plan(plan, settings))
}

// Does what main would, if it held this search.
pub fn run_search(take search: Search, results: Path? = none) -> u8 {
  var run = run_of(search, results) catch _ { return 2 }
  run.to_end() catch stop { return report(stop) }
  0
}

test "each exponent in the range gets a line" with scenarios {
  with_tool(() => {
    expect run_command("2 13") == CommandResult {
      stdout: """
        M2 prime residue 0000000000000000
        M3 prime residue 0000000000000000
        M4 composite factor 3
        M5 prime residue 0000000000000000
        M6 composite factor 3
        M7 prime residue 0000000000000000
        M8 composite factor 3
        M9 composite factor 7
        M10 composite factor 3
        M11 composite factor 23
        M12 composite factor 3
        M13 prime residue 0000000000000000

        """,
    }

    expect run_command("4294967295") == CommandResult { stdout: "M4294967295 composite factor 7\n" }
  })
}

test "a composite exponent's factor is written out only if it fits in 64 bits" with scenarios {
  with_tool(() => {
    expect run_command("4488 4490") == CommandResult {
      stdout: "M4488 composite factor 3\nM4489 composite factor 2^67-1\nM4490 composite factor 3\n",
    }
  })
}

test "numbers that are squared in floats get their verdicts and residues" with scenarios {
  with_tool(() => {
    expect run_command("9689 9697 --factor-bits 0 --save-every 1h") == CommandResult {
      stdout: """
        M9689 prime residue 0000000000000000
        M9690 composite factor 3
        M9691 composite factor 2047
        M9692 composite factor 3
        M9693 composite factor 7
        M9694 composite factor 3
        M9695 composite factor 31
        M9696 composite factor 3
        M9697 composite residue A23DAD2328692889

        """,
    }
  })
}

test "factors are tried first, as far as the user asks" with scenarios {
  with_tool(() => {
    expect run_command("11").stdout == "M11 composite factor 23\n"
    expect run_command("11 --factor-bits 4").stdout == "M11 composite residue 00000000000006C8\n"
    expect run_command("67 --factor-bits 28").stdout == "M67 composite factor 193707721\n"
  })
}

test "a wrong command line is refused" with scenarios {
  with_tool(() => {
    for arguments in [
      "",
      "1",
      "0 5",
      "-3",
      "7 5",
      "x",
      "4294967296",
      "2 3 4",
      "11 --factor-bits 65",
    ] {
      result = run_command(arguments)
      expect result.exit_code == 2 and result.stdout == ""
    }
  })
}

test "a refusal names the argument that's wrong" with scenarios {
  with_tool(() => {
    expect run_command("7 5").stderr.contains("LAST")
    expect run_command("11 --factor-bits 65").stderr.contains("factor-bits")
  })
}

test "output that can't be written is reported" with scenarios {
  with_tool(() => {
    process = start_command("2 7")
    process.close_output()
    expect process.wait_for_exit(1m) == 3
  })
}

// Tests 2^127 - 1 from these states, as if memory had left them so.
fn run_from(good: State, spare: State) -> u8 { run_search(at_stage(127, :testing(good, spare))) }

const went_back = "mersenne: M127 failed a check, and goes back to its last good state\n"

test "a run recovers from a failed check" with scenarios {
  good = State.start(127)
  scenarios.run(() => run_from(faults.damaged(good), good), autostart: false, () => {
    expect run_command("")
      == CommandResult { stdout: "M127 prime residue 0000000000000000\n", stderr: went_back }
  })
}

test "a run that can't recover gives no verdict" with scenarios {
  bad = faults.damaged(State.start(127))
  scenarios.run(() => run_from(bad, bad), autostart: false, () => {
    not_saved = "mersenne: couldn't save: the state in memory is damaged\n"
    gave_up = "mersenne: M127 keeps failing its checks, so this machine may be faulty\n"
    expect run_command("")
      == CommandResult { exit_code: 1, stderr: went_back.repeat(2) + not_saved + gave_up }
  })
}

// Runs the plan for one exponent, which has only this finding left to print.
fn run_with_finding(exponent: Exponent, finding: Finding, factor_only: Bool) -> u8 {
  run_search(at_stage(exponent, :done(finding), factor_only))
}

fn expect_refused(exponent: Exponent, damaged: Finding, factor_only: Bool = false) {
  scenarios.run(() => run_with_finding(exponent, damaged, factor_only), autostart: false, () => {
    result = run_command("")
    expect result.stdout == "" and result.exit_code == 1
    expect result.stderr.ends_with(
      "mersenne: M{exponent}'s finding was damaged, so this machine may be faulty\n"
    )
  })
}

test "a factor that's damaged while it waits isn't printed" with scenarios {
  found = factor.confirm(11, U128 { low: 23 }) else panic("23 divides 2047")
  expect_refused(11, :factored(factor.with_divisor(found, :number(U128 { low: 19 }))))
}

test "no factor with a wrong bit is printed" with scenarios {
  found = each(factor.confirm(11, U128 { low: 23 }), factor.of_composite_exponent(35))
    else panic("it's a factor")
  for damaged in factor.with_wrong_bit(found, each(0..128)) {
    expect_refused(found.exponent, :factored(damaged))
  }
}

test "no long factor with a wrong bit is printed" with scenarios {
  found = factor.confirm(137, factor.decimal("32032215596496435569")) else panic("it's a factor")
  for damaged in factor.with_wrong_bit(found, each(0..128)) {
    expect_refused(137, :factored(damaged), factor_only: true)
  }
}

test "no verdict with a wrong bit is printed" with scenarios {
  tested = outcome.of_exponent(each(61, 67))
  for damaged in outcome.with_wrong_bit(tested, each(0..64)) {
    expect_refused(tested.exponent, :tested(damaged))
  }
}

test "no survivor with a wrong bit is printed" with scenarios {
  for damaged in survivor.with_wrong_bit(Survivor.new(67, 16), each(0..32)) {
    expect_refused(67, :survived(damaged), factor_only: true)
  }
}

test "a run saves as it goes, and removes its checkpoint at the end" with scenarios {
  with_frequent_saves(short_plan, () => {
    saves = [0, 40, 80].map(step => "mersenne: saved at M101, step {step} of 99\n")
    expect run_command("") == finished(saves.join(""))
    expect read_file_bytes(save_file) is none and read_file_bytes(copy_file) is none
  })
}

test "a run resumes from its checkpoint, and prints every line" with scenarios {
  with_tool(() => {
    write_file("elsewhere/M100-101-8bits.save", halfway())
    expect run_command(short_command) == finished("")
    expect run_command("{short_command} --checkpoints elsewhere") == finished(resuming)
  })
}

test "a damaged checkpoint gives way to its copy, and then to a fresh start" with scenarios {
  with_tool(() => {
    write_file(save_file, halfway()[1..])
    write_file(copy_file, halfway())
    expect run_command(short_command) == finished(damaged_checkpoint(save_file) + resuming)

    write_file(save_file, "")
    write_file(copy_file, halfway()[1..])
    expect run_command(short_command)
      == finished(damaged_checkpoint(save_file) + damaged_checkpoint(copy_file))
  })
}

test "files that aren't checkpoints at all count as damaged" with scenarios {
  with_tool(() => {
    write_file("kept/M61-61.save", "not a checkpoint\n")
    write_file("kept/M61-61.copy", "nor is this\n")
    expect run_command("61 --checkpoints kept") == CommandResult {
      stdout: "M61 prime residue 0000000000000000\n",
      stderr: damaged_checkpoint("kept/M61-61.save") + damaged_checkpoint("kept/M61-61.copy"),
    }
  })
}

test "a run doesn't start over a checkpoint that it can't read" with scenarios {
  with_tool(() => {
    (command, file) = each((short_command, save_file), ("61", "checkpoints/M61-61.save"))
    write_file("{file}/note.txt", "a folder\n")
    result = run_command(command)
    expect result.exit_code == 2 and result.stdout == ""
    expect result.stderr.starts_with("mersenne: can't read the checkpoint")
  })
}

test "a full disk is reported, and the run goes on" with scenarios {
  with_frequent_saves(short_plan, () => {
    set_disk_fault(:full)
    result = run_command("")
    expect result.exit_code == 0 and result.stdout == model.output(100, 101, 8)
    expect result.stderr.count("mersenne: couldn't save") == 3
  })
}

test "no kill, power cut or disk failure changes the next run's output" with scenarios {
  with_frequent_saves(short_plan, () => {
    first = simulate(() => run_command(""))
    expect model.output(100, 101, 8).starts_with(first.stdout)

    // The second run may resume from any of the saves, or find none.
    second = run_command("")
    expect second.exit_code == 0 and second.stdout == model.output(100, 101, 8)
    expect not second.stderr.contains("damaged")
    expect read_file_bytes(save_file) is none and read_file_bytes(copy_file) is none
  })
}

test "two runs of one plan don't disturb each other" with scenarios {
  with_frequent_saves(short_plan, () => check_concurrent("", "", reads: [""]))
}

test "a signal saves the run, and the next one goes on from there" with scenarios {
  with_frequent_saves(short_plan, () => {
    set_disk_fault(:slow(1s))
    process = start_command("")
    expect scenarios.becomes_true(1h, () => process.stdout() != "")
    process.signal(:int)
    expect process.wait_for_exit(1h) == 130

    // The first line is printed just before the slice that ends at step 40.
    expect run_command("") == finished(resuming + "mersenne: saved at M101, step 80 of 99\n")
  })
}

test "a forgotten run leaves a later run's checkpoint alone, and says so" with scenarios {
  var later = fresh(short_plan)
  for _ in 0..3 { later.advance(forty_steps, 1) }
  with_frequent_saves(short_plan, () => {
    forgotten = start_until("step 0 ")
    for file in [save_file, copy_file] { write_file(file, checkpoint.encode(later)) }
    forgotten.signal(:hup)
    expect forgotten.wait_for_exit(1h) == 129
    expect forgotten.stderr()
      .ends_with("mersenne: didn't save, since the checkpoint is further on\n")
    expect run_command("") == finished("mersenne: resuming at M101, step 80 of 99\n")
  })
}

test "a run that only factors gives each survivor's depth, even past the square root"
    with scenarios {
  with_tool(() => {
    expect run_command("67 --factor-only") == CommandResult { stdout: "M67 no factor below 2^16\n" }
    expect run_command("2 --factor-only --factor-bits 64").stdout == "M2 no factor below 2^64\n"
    expect run_command("11 --factor-only --factor-bits 0").stdout == "M11 no factor below 2^0\n"
    expect run_command("2 40 --factor-only --factor-bits 9").stdout
      == model.factor_only_output(2, 40, 9)
  })
}

test "a run that only factors leaves a testing run's checkpoint alone" with scenarios {
  with_tool(() => {
    write_file(save_file, halfway())
    expect run_command("{short_command} --factor-only")
      == CommandResult { stdout: model.factor_only_output(100, 101, 8) }
    expect run_command(short_command) == finished(resuming)
  })
}

test "a run that only factors resumes from a checkpoint of its own" with scenarios {
  var search = fresh(Plan { first: 59, last: 67, factor_bits: 28, factor_only: true })
  while search.findings.size < 8 { search.advance(500_000, 1) }
  :factoring(ks) = search.jobs[0].stage else panic("M67 is still being searched")
  with_tool(() => {
    command = "59 67 --factor-bits 28 --factor-only"
    whole = run_command(command).stdout
    write_file("checkpoints/M59-67-28bits-factor-only.save", checkpoint.encode(search))
    expect run_command(command) == CommandResult {
      stdout: whole,
      stderr: "mersenne: resuming at M67, candidate {ks.next} of 2003249\n",
    }
  })
}

test "a stopped run that's given --results keeps its work, and records it" with scenarios {
  with_tool(() => {
    write_file(save_file, halfway())
    expect run_command("{short_command} {keeping}") == finished(resuming)
    expect recorded() == records_of([searched, composite])
  })
}

fn kept_test(exponent: Int, step: Int) -> Text {
  "mersenne: kept the unfinished test of M{exponent}, at step {step}. A run without --results resumes it\n"
}

test "looking up a record keeps a stopped double check" with scenarios {
  var search = fresh(Plan { first: 216_090, last: 216_092, factor_bits: 0 })
  for _ in 0..2 { search.advance(1_000_000, 1) }
  :testing(good, _) = search.jobs[0].stage else panic("the test has only begun")
  command = "216090 216092 --factor-bits 0"
  with_tool(() => {
    write_file("results.txt", "M216091 prime residue 0000000000000000 6DFF47AA\n")
    write_file("checkpoints/M216090-216092-0bits.save", checkpoint.encode(search))
    for _ in 0..2 {
      lookup = run_command("{command} {keeping}")
      expect lookup.exit_code == 0 and lookup.stderr.ends_with(kept_test(216_091, good.steps))
      expect lookup.stdout
        == "M216090 composite factor 3\nM216091 prime residue 0000000000000000\nM216092 composite factor 3\n"
    }

    check = start_command(command)
    check.close_output()
    expect check.wait_for_exit(1m) == 3
    expect check.stderr()
      .starts_with("mersenne: resuming at M216091, step {good.steps} of 216089\n")
  })
}

type Rounds = Int where 0 <= it <= 30
type Cores = Int where 1 <= it <= 3
type Answer = unknown | tested | factored

// None of these has a factor within the run's search, and M73's test keeps the run going.
const checked_plan = Plan { first: 59, last: 73, factor_bits: 8 }
const checked_files = ["checkpoints/M59-73-8bits.save", "checkpoints/M59-73-8bits.copy"]
const known_factors = [(59, 179_951), (67, 193_707_721), (71, 228_479)]

fn saved_steps(search: Search) -> List<(Int, Int)> {
  search.own_work().work
    .filter_map((exponent, own) => {
      if own.test is :unfinished(state) and state.steps > 0 {
        (Int(exponent), Int(state.steps))
      } else {
        none
      }
    })
    .sorted()
}

test "a finished run keeps just the tests that it neither finished nor has a factor for" (
  rounds: Rounds,
  cores: Cores,
  answers: [Answer; 3],
  is_saved_meanwhile: Bool,
) with scenarios {
  var stopped = fresh(checked_plan)
  for _ in 0..rounds { stopped.advance(4000, cores) }

  var lines = List<Text>(), expected = List<(Int, Int)>()
  for at, (exponent, number) in known_factors {
    if answers[at] is not :unknown { lines.push(model.line(exponent, 0).trim_end()) }
    if answers[at] is :factored { lines.push("M{exponent} composite factor {number}") }
    if answers[at] is :tested {
      expected += saved_steps(stopped).filter(test => test.0 == exponent)
    }
  }

  with_frequent_saves(checked_plan, results_file, () => {
    write_file("results.txt", records_of(lines))
    if not is_saved_meanwhile { write_file(checked_files[0], checkpoint.encode(stopped)) }
    process = if is_saved_meanwhile { start_until("saved") } else { start_command("") }
    if is_saved_meanwhile {
      for file in checked_files { write_file(file, checkpoint.encode(stopped)) }
    }

    expect process.wait_for_exit(1h) == 0
    expect process.stderr().count("kept the unfinished") == expected.size
    expect expected.all(((exponent, step)) => process.stderr().contains(kept_test(exponent, step)))
    for file in checked_files {
      left = read_file_bytes(file)
        .map(encoded => checkpoint.decode(encoded, checked_plan) else panic("it's good"))
      expect (left is none) == expected.is_empty()
      if left is some(search) {
        // Another run may still be at work on a test that this one has a factor for.
        steps = saved_steps(search)
        expect if is_saved_meanwhile {
          expected.all(test => steps.has(test))
        } else {
          steps == expected
        }
      }
    }
  })
}

test "a record outranks a stopped run's finding, which is recorded too" with scenarios {
  var search = fresh(Plan { first: 11, last: 13, factor_bits: 5 })
  while not search.is_done() { search.advance(5000, 1) }
  given = records_of(["M11 composite factor 89", "M13 composite residue 0000000000000001"])
  with_tool(() => {
    command = "11 13 --factor-bits 5 {keeping}"
    write_file("results.txt", given)
    whole = run_command(command).stdout
    expect whole.contains("factor 89") and whole.contains("0001")

    write_file("results.txt", given)
    write_file("checkpoints/M11-13-5bits.save", checkpoint.encode(search))
    resumed = run_command(command)
    expect resumed.stdout == whole and resumed.stderr.contains("M13 in results.txt disagree")
    expect recorded()
      == given + records_of([
        "M11 composite factor 23",
        "M13 no factor below 2^5",
        "M13 prime residue 0000000000000000",
      ])
  })
}

test "a stopped run's factor outranks a recorded prime, and is recorded too" with scenarios {
  var search = fresh(Plan { first: 23, last: 31 })
  while search.findings.is_empty() { search.advance(5000, 1) }
  given = "M23 prime residue 0000000000000000 DD6569F2\n"
  with_tool(() => {
    write_file("results.txt", given)
    write_file("checkpoints/M23-31.save", checkpoint.encode(search))
    resumed = run_command("23 31 {keeping}")
    expect resumed.exit_code == 0 and resumed.stdout == model.output(23, 31, 16)
    expect resumed.stderr.count(refuted_prime(23)) == 1
    expect recorded().starts_with(given + records_of(["M23 composite factor 47"]))
  })
}

type Source = stopped_run | in_file | added_after(saves: Int) | own_search

// M131's line waits for M127's test, which ends after a few saves. The run goes on for longer.
test "wherever a factor and a recorded prime come from, they're reported and the factor wins"
    with scenarios {
  later = Source.added_after(each(1..=6))
  (of_factor, of_prime) = each(
    (Source.stopped_run, Source.in_file),
    (Source.stopped_run, later),
    (:in_file, :in_file),
    (Source.in_file, later),
    (later, Source.in_file),
    (Source.own_search, later),
  )

  (factor_line, prime_line) = ("M131 composite factor 263", "M131 prime residue 0000000000000000")
  lines: List<(Source, Text)> = [(of_factor, factor_line), (of_prime, prime_line)]
  plan = Plan { first: 127, last: 251, factor_bits: 9 }
  with_frequent_saves(plan, results_file, cores: 4, () => {
    write_file("results.txt", records_from(:in_file, lines))
    if of_factor is :stopped_run {
      var search = fresh(plan)
      search.advance(forty_steps, 4)
      write_file("checkpoints/M127-251-9bits.save", checkpoint.encode(search))
    }

    process = start_until("saved")
    for saves in 1..=6 {
      expect scenarios.becomes_true(1h, () => process.stderr().count("saved") >= saves)
      added = records_from(:added_after(saves), lines)
      if not added.is_empty() {
        write_file("results.txt", recorded() + added)
        break
      }
    }

    // Only a line that was out before the run had the factor may call the number prime.
    expect scenarios.becomes_true(1h, () => process.stderr().contains(refuted_prime(131)))
    is_too_late = of_factor == later and process.stdout().contains(prime_line)
    expect process.wait_for_exit(1h) == 0
    expect process.stdout().contains(if is_too_late { prime_line } else { factor_line })
  })
}

fn records_from(source: Source, lines: [(Source, Text)]) -> Text {
  records_of(lines.filter(line => line.0 == source).map(line => line.1))
}

test "a factor that's pasted in after a run found it gets no copy with a CRC" with scenarios {
  var search = fresh(Plan { first: 11, last: 11 })
  while not search.is_done() { search.advance(5000, 1) }
  with_tool(() => {
    pasted = "M11 composite factor 23{each("", "\n")}"
    write_file("results.txt", pasted)
    write_file("checkpoints/M11-11.save", checkpoint.encode(search))
    expect run_command("11 {keeping}") == CommandResult {
      stdout: "M11 composite factor 23\n",
      stderr: "mersenne: resuming after M11\n",
    }

    expect recorded() == pasted
  })
}

test "a factor that's pasted in during a run is used, and is left as it was written"
    with scenarios {
  with_frequent_saves(Plan { ..short_plan, last: 103 }, results_file, () => {
    process = start_until("step 0 ")
    pasted = "M103 composite factor 3976656429941438590393"
    write_file("results.txt", recorded() + pasted)
    expect process.wait_for_exit(1h) == 0 and process.stdout().ends_with("\n{pasted}\n")
    expect recorded() == "{records_of([searched])}{pasted}\n{records_of([composite])}"
  })
}

test "no record reaches a run that's resumed without it" with scenarios {
  with_frequent_saves(Plan { first: 83, last: 101, factor_bits: 8 }, results_file, () => {
    write_file("results.txt", records_of([
      "M83 no factor below 2^8",  // This is false, since 167 is a factor.
      "M89 composite residue 0000000000000001",
      "M97 composite factor 11447",
    ]))

    process = start_until("at M101")
    process.signal(:term)
    expect process.wait_for_exit(1h) == 143
    set_disk_fault(:ok)

    write_file("results.txt", "")
    resumed = run_command("83 101 --factor-bits 8{each("", " {keeping}")}")
    expect resumed.stdout == model.output(83, 101, 8) and resumed.stderr.contains("resuming")
  })
}

test "work is on disk by the next save, even if its line is waiting" with scenarios {
  plan = Plan { first: 127, last: 131, factor_bits: 9 }
  with_frequent_saves(plan, results_file, cores: 4, slice: 2000, () => {
    process = start_until("saved")
    expect process.stdout() == ""
    power_loss()
    expect recorded() == records_of(["M127 no factor below 2^9", "M131 composite factor 263"])
  })
}

test "a write that fails is tried again at the next save" with scenarios {
  with_frequent_saves(short_plan, results_file, () => {
    process = start_until("step 0 ")
    remove_file("results.txt")
    write_file("results.txt/in the way", "")
    expect scenarios.becomes_true(1h, () => process.stderr().contains("couldn't record"))
    scenarios.main_host().run_function(() => io.remove_tree("results.txt") catch _ {})
    expect scenarios.becomes_true(1h, () => read_file("results.txt") == records_of([searched]))
    expect process.wait_for_exit(1h) == 0
    expect recorded() == records_of([searched, composite])
  })
}

test "a run that can't record its work keeps its checkpoint, and exits with 3" with scenarios {
  with_frequent_saves(short_plan, results_file, () => {
    process = start_until("step 0 ")
    remove_file("results.txt")
    write_file("results.txt/in the way", "")
    expect process.wait_for_exit(1h) == 3 and process.stdout() == model.output(100, 101, 8)

    expect run_command("{short_command} --results other.txt")
      == finished("mersenne: resuming after M101\n")
    expect read_file("other.txt") == records_of([searched, composite])
    expect read_file_bytes(save_file) is none
  })
}

test "what another run records is used for the exponents that haven't begun" with scenarios {
  with_frequent_saves(Plan { ..short_plan, last: 103 }, results_file, () => {
    process = start_until("step 0 ")
    expect run_command("103 --factor-bits 32 {keeping}").exit_code == 0
    expect process.wait_for_exit(1h) == 0
    expect process.stdout().ends_with("M103 composite factor 2550183799\n")
    expect recorded() == records_of([searched, "M103 composite factor 2550183799", composite])
  })
}

// Finishes a run that didn't end well. One that did needs no other to make its work safe.
fn finish_after(first: CommandResult) {
  expect model.output(100, 101, 8).starts_with(first.stdout)
  if first.exit_code == 0 { return }
  second = run_command("")
  expect second.exit_code == 0 and second.stdout == model.output(100, 101, 8)
}

fn expect_each_record_once() {
  lines = (read_file_bytes("results.txt") else []).split('\n').list()
  expect lines.filter_map(line => record.parse(line)?.line()) == ["{searched}\n", "{composite}\n"]
}

// The next three tests don't try a power cut after a failed sync whose run ended before it could
// cut the bytes off. The next run can't tell those from good records (see README.md).
test "no kill or power cut loses a record, or has one written twice" with scenarios {
  with_frequent_saves(short_plan, results_file, () => {
    finish_after(simulate(except: [:error], () => run_command("")))
    power_loss()
    expect_each_record_once()
  })
}

test "no kill or disk failure loses a record, or has one written twice" with scenarios {
  with_frequent_saves(short_plan, results_file, () => {
    finish_after(simulate(except: [:power_loss], () => run_command("")))
    expect_each_record_once()
  })
}

test "no failed sync loses a record to a later power cut" with scenarios {
  with_frequent_saves(short_plan, results_file, () => {
    syncs = 22  // in a whole run
    fault = "error(Disk.sync_yielding, {each(1..=syncs)}, failed(other))"
    finish_after(simulate(replay: fault, () => run_command("")))
    power_loss()
    expect_each_record_once()
  })
}

test "records whose sync failed are written again, even if they couldn't be cut off"
    with scenarios {
  with_frequent_saves(short_plan, results_file, () => {
    first = simulate(
      replay: "error(Disk.sync_yielding, 1, failed(other)), error(Disk.truncate_and_reopen, 1, failed(other))",
      () => run_command(""),
    )

    expect first.exit_code == 0 and first.stderr.contains("couldn't record")
    power_loss()
    expect recorded() == records_of([searched, composite])
  })
}

test "a finding that's damaged in memory isn't recorded" with scenarios {
  [damaged, ..] =
    outcome.with_wrong_bit(outcome.of_exponent(67), 3).reversed() else panic("it has some")
  scenarios.run(
    () => {
      search = resume(at_stage(67, :done(:tested(damaged))))
      run_search(search, "results.txt")
    },
    autostart: false,
    () => {
      result = run_command("")
      expect result.exit_code == 1 and result.stderr.contains("couldn't record")
      expect recorded() == records_of(["M67 no factor below 2^16"])
    },
  )
}
