// Whole runs that write to a results file, while it changes or the disk fails.
import io
import server/scenarios {
  CommandResult, power_loss, read_file, read_file_bytes, remove_file, run_command, write_file,
}
import ./checkpoint
import ./model
import ./record
import ./scenes {
  composite, finished, halfway, keeping, recorded, records_of, results_file, resuming, save_file,
  searched, short_command, short_plan, start_until, with_frequent_saves, with_tool,
}
import ./search { Plan, fresh }

test "a stopped run that's given --results keeps its work, and records it" with scenarios {
  with_tool(() => {
    write_file(save_file, halfway())
    expect run_command("{short_command} {keeping}") == finished(resuming)
    expect recorded() == records_of([searched, composite])
  })
}

test "a factor that's pasted in after a run found it gets no copy with a CRC" with scenarios {
  var search = fresh(Plan { first: 11, last: 11 })
  while not search.is_done() { search.advance(5000, 1) }
  with_tool(() => {
    pasted = "M11 composite factor 23{each("", "\n")}"
    write_file("results.txt", pasted)
    write_file("checkpoints/M11-11.save", checkpoint.encode(search))
    expect run_command("11 {keeping}") == CommandResult {
      stdout: "M11 composite factor 23\n",
      stderr: "mersenne: resuming after M11\n",
    }

    expect recorded() == pasted
  })
}

test "a factor that's pasted in during a run is used, and is left as it was written"
    with scenarios {
  with_frequent_saves(Plan { ..short_plan, last: 103 }, results_file, () => {
    process = start_until("step 0 ")
    pasted = "M103 composite factor 3976656429941438590393"
    write_file("results.txt", recorded() + pasted)
    expect process.wait_for_exit(1h) == 0 and process.stdout().ends_with("\n{pasted}\n")
    expect recorded() == "{records_of([searched])}{pasted}\n{records_of([composite])}"
  })
}

test "work is on disk by the next save, even if its line is waiting" with scenarios {
  plan = Plan { first: 127, last: 131, factor_bits: 9 }
  with_frequent_saves(plan, results_file, cores: 4, slice: 2000, () => {
    process = start_until("saved")
    expect process.stdout() == ""
    power_loss()
    expect recorded() == records_of(["M127 no factor below 2^9", "M131 composite factor 263"])
  })
}

test "a write that fails is tried again at the next save" with scenarios {
  with_frequent_saves(short_plan, results_file, () => {
    process = start_until("step 0 ")
    remove_file("results.txt")
    write_file("results.txt/in the way", "")
    expect scenarios.becomes_true(1h, () => process.stderr().contains("couldn't record"))
    scenarios.main_host().run_function(() => io.remove_tree("results.txt") catch _ {})
    expect scenarios.becomes_true(1h, () => read_file("results.txt") == records_of([searched]))
    expect process.wait_for_exit(1h) == 0
    expect recorded() == records_of([searched, composite])
  })
}

test "a run that can't record its work keeps its checkpoint, and exits with 3" with scenarios {
  with_frequent_saves(short_plan, results_file, () => {
    process = start_until("step 0 ")
    remove_file("results.txt")
    write_file("results.txt/in the way", "")
    expect process.wait_for_exit(1h) == 3 and process.stdout() == model.output(100, 101, 8)

    expect run_command("{short_command} --results other.txt")
      == finished("mersenne: resuming after M101\n")
    expect read_file("other.txt") == records_of([searched, composite])
    expect read_file_bytes(save_file) is none
  })
}

test "what another run records is used for the exponents that haven't begun" with scenarios {
  with_frequent_saves(Plan { ..short_plan, last: 103 }, results_file, () => {
    process = start_until("step 0 ")
    expect run_command("103 --factor-bits 32 {keeping}").exit_code == 0
    expect process.wait_for_exit(1h) == 0
    expect process.stdout().ends_with("M103 composite factor 2550183799\n")
    expect recorded() == records_of([searched, "M103 composite factor 2550183799", composite])
  })
}

// Finishes a run that didn't end well. One that did needs no other to make its work safe.
fn finish_after(first: CommandResult) {
  expect model.output(100, 101, 8).starts_with(first.stdout)
  if first.exit_code == 0 { return }
  second = run_command("")
  expect second.exit_code == 0 and second.stdout == model.output(100, 101, 8)
}

fn expect_each_record_once() {
  lines = (read_file_bytes("results.txt") else []).split('\n').list()
  expect lines.filter_map(line => record.parse(line)?.line()) == ["{searched}\n", "{composite}\n"]
}

// The next three tests don't try a power cut after a failed sync whose run ended before it could
// cut the bytes off. The next run can't tell those from good records (see README.md).
test "no kill or power cut loses a record, or has one written twice" with scenarios {
  with_frequent_saves(short_plan, results_file, () => {
    finish_after(simulate(except: [:error], () => run_command("")))
    power_loss()
    expect_each_record_once()
  })
}

test "no kill or disk failure loses a record, or has one written twice" with scenarios {
  with_frequent_saves(short_plan, results_file, () => {
    finish_after(simulate(except: [:power_loss], () => run_command("")))
    expect_each_record_once()
  })
}

test "no failed sync loses a record to a later power cut" with scenarios {
  with_frequent_saves(short_plan, results_file, () => {
    // A run with no faults shows how many syncs there are to fail.
    expect run_command("").exit_code == 0
    syncs = Disk.sync_yielding.calls.size
    expect syncs > 0
    scenarios.main_host().run_function(() => {
      for made in [results_file, "checkpoints"] {
        io.remove_tree(made) catch e { panic("{e}") }
      }
    })

    fault = "error(Disk.sync_yielding, {each(1..=syncs)}, failed(other))"
    finish_after(simulate(replay: fault, () => run_command("")))
    power_loss()
    expect_each_record_once()
  })
}

test "records whose sync failed are written again, even if they couldn't be cut off"
    with scenarios {
  with_frequent_saves(short_plan, results_file, () => {
    first = simulate(
      replay: "error(Disk.sync_yielding, 1, failed(other)), error(Disk.truncate_and_reopen, 1, failed(other))",
      () => run_command(""),
    )

    expect first.exit_code == 0 and first.stderr.contains("couldn't record")
    power_loss()
    expect recorded() == records_of([searched, composite])
  })
}
