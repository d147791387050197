// Whole runs that save, stop and resume.
import server/scenarios {
  CommandResult, check_concurrent, read_file_bytes, run_command, set_disk_fault, start_command,
  write_file,
}
import ./checkpoint
import ./model
import ./scenes {
  copy_file, damaged_checkpoint, finished, forty_steps, halfway, keeping, records_of, results_file,
  resuming, save_file, short_command, short_plan, start_until, with_frequent_saves, with_tool,
}
import ./search { Plan, fresh }

test "a run saves as it goes, and removes its checkpoint at the end" with scenarios {
  with_frequent_saves(short_plan, () => {
    saves = [0, 40, 80].map(step => "mersenne: saved at M101, step {step} of 99\n")
    expect run_command("") == finished(saves.join(""))
    expect read_file_bytes(save_file) is none and read_file_bytes(copy_file) is none
  })
}

test "a run resumes from its checkpoint, and prints every line" with scenarios {
  with_tool(() => {
    write_file("elsewhere/M100-101-8bits.save", halfway())
    expect run_command(short_command) == finished("")
    expect run_command("{short_command} --checkpoints elsewhere") == finished(resuming)
  })
}

test "a damaged checkpoint gives way to its copy, and then to a fresh start" with scenarios {
  with_tool(() => {
    write_file(save_file, halfway()[1..])
    write_file(copy_file, halfway())
    expect run_command(short_command) == finished(damaged_checkpoint(save_file) + resuming)

    write_file(save_file, "")
    write_file(copy_file, halfway()[1..])
    expect run_command(short_command)
      == finished(damaged_checkpoint(save_file) + damaged_checkpoint(copy_file))
  })
}

test "files that aren't checkpoints at all count as damaged" with scenarios {
  with_tool(() => {
    write_file("kept/M61-61.save", "not a checkpoint\n")
    write_file("kept/M61-61.copy", "nor is this\n")
    expect run_command("61 --checkpoints kept") == CommandResult {
      stdout: "M61 prime residue 0000000000000000\n",
      stderr: damaged_checkpoint("kept/M61-61.save") + damaged_checkpoint("kept/M61-61.copy"),
    }
  })
}

test "a run doesn't start over a checkpoint that it can't read" with scenarios {
  with_tool(() => {
    (command, file) = each((short_command, save_file), ("61", "checkpoints/M61-61.save"))
    write_file("{file}/note.txt", "a folder\n")
    result = run_command(command)
    expect result.exit_code == 2 and result.stdout == ""
    expect result.stderr.starts_with("mersenne: can't read the checkpoint")
  })
}

test "a full disk is reported, and the run goes on" with scenarios {
  with_frequent_saves(short_plan, () => {
    set_disk_fault(:full)
    result = run_command("")
    expect result.exit_code == 0 and result.stdout == model.output(100, 101, 8)
    expect result.stderr.count("mersenne: couldn't save") == 3
  })
}

test "no kill, power cut or disk failure changes the next run's output" with scenarios {
  with_frequent_saves(short_plan, () => {
    first = simulate(() => run_command(""))
    expect model.output(100, 101, 8).starts_with(first.stdout)

    // The second run may resume from any of the saves, or find none.
    second = run_command("")
    expect second.exit_code == 0 and second.stdout == model.output(100, 101, 8)
    expect not second.stderr.contains("damaged")
    expect read_file_bytes(save_file) is none and read_file_bytes(copy_file) is none
  })
}

test "two runs of one plan don't disturb each other" with scenarios {
  with_frequent_saves(short_plan, () => check_concurrent("", "", reads: [""]))
}

test "a signal saves the run, and the next one goes on from there" with scenarios {
  with_frequent_saves(short_plan, () => {
    set_disk_fault(:slow(1s))
    process = start_command("")
    expect scenarios.becomes_true(1h, () => process.stdout() != "")
    process.signal(:int)
    expect process.wait_for_exit(1h) == 130

    // The first line is printed just before the slice that ends at step 40.
    expect run_command("") == finished(resuming + "mersenne: saved at M101, step 80 of 99\n")
  })
}

test "a forgotten run leaves a later run's checkpoint alone, and says so" with scenarios {
  var later = fresh(short_plan)
  for _ in 0..3 { later.advance(forty_steps, 1) }
  with_frequent_saves(short_plan, () => {
    forgotten = start_until("step 0 ")
    for file in [save_file, copy_file] { write_file(file, checkpoint.encode(later)) }
    forgotten.signal(:hup)
    expect forgotten.wait_for_exit(1h) == 129
    expect forgotten.stderr()
      .ends_with("mersenne: didn't save, since the checkpoint is further on\n")
    expect run_command("") == finished("mersenne: resuming at M101, step 80 of 99\n")
  })
}

test "a run that only factors leaves a testing run's checkpoint alone" with scenarios {
  with_tool(() => {
    write_file(save_file, halfway())
    expect run_command("{short_command} --factor-only")
      == CommandResult { stdout: model.factor_only_output(100, 101, 8) }
    expect run_command(short_command) == finished(resuming)
  })
}

test "a run that only factors resumes from a checkpoint of its own" with scenarios {
  var search = fresh(Plan { first: 59, last: 67, factor_bits: 28, factor_only: true })
  while search.findings.size < 8 { search.advance(500_000, 1) }
  :factoring(ks) = search.jobs[0].stage else panic("M67 is still being searched")
  with_tool(() => {
    command = "59 67 --factor-bits 28 --factor-only"
    whole = run_command(command).stdout
    write_file("checkpoints/M59-67-28bits-factor-only.save", checkpoint.encode(search))
    expect run_command(command) == CommandResult {
      stdout: whole,
      stderr: "mersenne: resuming at M67, candidate {ks.next} of 2003249\n",
    }
  })
}

test "no record reaches a run that's resumed without it" with scenarios {
  with_frequent_saves(Plan { first: 83, last: 101, factor_bits: 8 }, results_file, () => {
    write_file("results.txt", records_of([
      "M83 no factor below 2^8",  // This is false, since 167 is a factor.
      "M89 composite residue 0000000000000001",
      "M97 composite factor 11447",
    ]))

    process = start_until("at M101")
    process.signal(:term)
    expect process.wait_for_exit(1h) == 143
    set_disk_fault(:ok)

    write_file("results.txt", "")
    resumed = run_command("83 101 --factor-bits 8{each("", " {keeping}")}")
    expect resumed.stdout == model.output(83, 101, 8) and resumed.stderr.contains("resuming")
  })
}
