// Which unfinished tests a whole run keeps when it's done.
import server/scenarios { read_file_bytes, run_command, start_command, write_file }
import ./checkpoint
import ./model
import ./scenes { keeping, records_of, results_file, start_until, with_frequent_saves, with_tool }
import ./search { Plan, Search, fresh }

fn kept_test(exponent: Int, step: Int) -> Text {
  "mersenne: kept the unfinished test of M{exponent}, at step {step}. A run without --results resumes it\n"
}

test "looking up a record keeps a stopped double check" with scenarios {
  var search = fresh(Plan { first: 216_090, last: 216_092, factor_bits: 0 })
  for _ in 0..2 { search.advance(1_000_000, 1) }
  :testing(good, _) = search.jobs[0].stage else panic("the test has only begun")
  command = "216090 216092 --factor-bits 0"
  with_tool(() => {
    write_file("results.txt", "M216091 prime residue 0000000000000000 6DFF47AA\n")
    write_file("checkpoints/M216090-216092-0bits.save", checkpoint.encode(search))
    for _ in 0..2 {
      lookup = run_command("{command} {keeping}")
      expect lookup.exit_code == 0 and lookup.stderr.ends_with(kept_test(216_091, good.steps))
      expect lookup.stdout
        == "M216090 composite factor 3\nM216091 prime residue 0000000000000000\nM216092 composite factor 3\n"
    }

    check = start_command(command)
    check.close_output()
    expect check.wait_for_exit(1m) == 3
    expect check.stderr()
      .starts_with("mersenne: resuming at M216091, step {good.steps} of 216089\n")
  })
}

type Rounds = Int where 0 <= it <= 30
type Cores = Int where 1 <= it <= 3
type Answer = unknown | tested | factored

// None of these has a factor within the run's search, and M73's test keeps the run going.
const checked_plan = Plan { first: 59, last: 73, factor_bits: 8 }
const checked_files = ["checkpoints/M59-73-8bits.save", "checkpoints/M59-73-8bits.copy"]
const known_factors = [(59, 179_951), (67, 193_707_721), (71, 228_479)]

fn saved_steps(search: Search) -> List<(Int, Int)> {
  search.own_work().work
    .filter_map((exponent, own) => {
      if own.test is :unfinished(state) and state.steps > 0 {
        (Int(exponent), Int(state.steps))
      } else {
        none
      }
    })
    .sorted()
}

test "a finished run keeps just the tests that it neither finished nor has a factor for" (
  rounds: Rounds,
  cores: Cores,
  answers: [Answer; 3],
  is_saved_meanwhile: Bool,
) with scenarios {
  var stopped = fresh(checked_plan)
  for _ in 0..rounds { stopped.advance(4000, cores) }

  var lines = List<Text>(), expected = List<(Int, Int)>()
  for at, (exponent, number) in known_factors {
    if answers[at] is not :unknown { lines.push(model.line(exponent, 0).trim_end()) }
    if answers[at] is :factored { lines.push("M{exponent} composite factor {number}") }
    if answers[at] is :tested {
      expected += saved_steps(stopped).filter(test => test.0 == exponent)
    }
  }

  with_frequent_saves(checked_plan, results_file, () => {
    write_file("results.txt", records_of(lines))
    if not is_saved_meanwhile { write_file(checked_files[0], checkpoint.encode(stopped)) }
    process = if is_saved_meanwhile { start_until("saved") } else { start_command("") }
    if is_saved_meanwhile {
      for file in checked_files { write_file(file, checkpoint.encode(stopped)) }
    }

    expect process.wait_for_exit(1h) == 0
    expect process.stderr().count("kept the unfinished") == expected.size
    expect expected.all(((exponent, step)) => process.stderr().contains(kept_test(exponent, step)))
    for file in checked_files {
      left = read_file_bytes(file)
        .map(encoded => checkpoint.decode(encoded, checked_plan) else panic("it's good"))
      expect (left is none) == expected.is_empty()
      if left is some(search) {
        // Another run may still be at work on a test that this one has a factor for.
        steps = saved_steps(search)
        expect if is_saved_meanwhile {
          expected.all(test => steps.has(test))
        } else {
          steps == expected
        }
      }
    }
  })
}
