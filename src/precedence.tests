// Whole runs whose records contradict their own work. records.tests compares the whole order with
// the model's.
import server/scenarios { run_command, write_file }
import ./checkpoint
import ./model
import ./scenes {
  forty_steps, keeping, recorded, records_of, refuted_prime, results_file, start_until,
  with_frequent_saves, with_tool,
}
import ./search { Plan, fresh }

test "a record outranks a stopped run's finding, which is recorded too" with scenarios {
  var search = fresh(Plan { first: 11, last: 13, factor_bits: 5 })
  while not search.is_done() { search.advance(5000, 1) }
  given = records_of(["M11 composite factor 89", "M13 composite residue 0000000000000001"])
  with_tool(() => {
    command = "11 13 --factor-bits 5 {keeping}"
    write_file("results.txt", given)
    whole = run_command(command).stdout
    expect whole.contains("factor 89") and whole.contains("0001")

    write_file("results.txt", given)
    write_file("checkpoints/M11-13-5bits.save", checkpoint.encode(search))
    resumed = run_command(command)
    expect resumed.stdout == whole and resumed.stderr.contains("M13 in results.txt disagree")
    expect recorded()
      == given + records_of([
        "M11 composite factor 23",
        "M13 no factor below 2^5",
        "M13 prime residue 0000000000000000",
      ])
  })
}

test "a stopped run's factor outranks a recorded prime, and is recorded too" with scenarios {
  var search = fresh(Plan { first: 23, last: 31 })
  while search.findings.is_empty() { search.advance(5000, 1) }
  given = "M23 prime residue 0000000000000000 DD6569F2\n"
  with_tool(() => {
    write_file("results.txt", given)
    write_file("checkpoints/M23-31.save", checkpoint.encode(search))
    resumed = run_command("23 31 {keeping}")
    expect resumed.exit_code == 0 and resumed.stdout == model.output(23, 31, 16)
    expect resumed.stderr.count(refuted_prime(23)) == 1
    expect recorded().starts_with(given + records_of(["M23 composite factor 47"]))
  })
}

type Source = stopped_run | in_file | added_after(saves: Int) | own_search

// M131's line waits for M127's test, which ends after a few saves. The run goes on for longer.
test "wherever a factor and a recorded prime come from, they're reported and the factor wins"
    with scenarios {
  later = Source.added_after(each(1..=6))
  (of_factor, of_prime) = each(
    (Source.stopped_run, Source.in_file),
    (Source.stopped_run, later),
    (:in_file, :in_file),
    (Source.in_file, later),
    (later, Source.in_file),
    (Source.own_search, later),
  )

  (factor_line, prime_line) = ("M131 composite factor 263", "M131 prime residue 0000000000000000")
  lines: List<(Source, Text)> = [(of_factor, factor_line), (of_prime, prime_line)]
  plan = Plan { first: 127, last: 251, factor_bits: 9 }
  with_frequent_saves(plan, results_file, cores: 4, () => {
    write_file("results.txt", records_from(:in_file, lines))
    if of_factor is :stopped_run {
      var search = fresh(plan)
      search.advance(forty_steps, 4)
      write_file("checkpoints/M127-251-9bits.save", checkpoint.encode(search))
    }

    process = start_until("saved")
    for saves in 1..=6 {
      expect scenarios.becomes_true(1h, () => process.stderr().count("saved") >= saves)
      added = records_from(:added_after(saves), lines)
      if not added.is_empty() {
        write_file("results.txt", recorded() + added)
        break
      }
    }

    // Only a line that was out before the run had the factor may call the number prime.
    expect scenarios.becomes_true(1h, () => process.stderr().contains(refuted_prime(131)))
    is_too_late = of_factor == later and process.stdout().contains(prime_line)
    expect process.wait_for_exit(1h) == 0
    expect process.stdout().contains(if is_too_late { prime_line } else { factor_line })
  })
}

fn records_from(source: Source, lines: [(Source, Text)]) -> Text {
  records_of(lines.filter(line => line.0 == source).map(line => line.1))
}
