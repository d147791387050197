// These tests run the real main on a simulated machine.
import server/scenarios { CommandResult, run_command, start_command }
import ./faults
import ./job { Job }
import ./lucas_lehmer { State }

fn with_tool(scene: fn()) { scenarios.run(main, autostart: false, scene) }

test "each exponent in the range gets a line" with scenarios {
  with_tool(() => {
    expect run_command("2 7") == CommandResult {
      stdout: """
        M2 prime residue 0000000000000000
        M3 prime residue 0000000000000000
        M4 composite factor 3
        M5 prime residue 0000000000000000
        M6 composite factor 3
        M7 prime residue 0000000000000000

        """,
    }

    expect run_command("4294967295") == CommandResult { stdout: "M4294967295 composite factor 7\n" }
  })
}

test "factors are tried first, as far as the user asks" with scenarios {
  with_tool(() => {
    expect run_command("11").stdout == "M11 composite factor 23\n"
    expect run_command("11 --factor-bits 4").stdout == "M11 composite residue 00000000000006C8\n"
    expect run_command("67 --factor-bits 28").stdout == "M67 composite factor 193707721\n"
  })
}

test "a wrong command line is refused" with scenarios {
  with_tool(() => {
    for arguments in [
      "",
      "1",
      "0 5",
      "-3",
      "7 5",
      "x",
      "4294967296",
      "2 3 4",
      "11 --factor-bits 65",
    ] {
      result = run_command(arguments)
      expect result.exit_code == 2 and result.stdout == ""
    }
  })
}

test "output that can't be written is reported" with scenarios {
  with_tool(() => {
    process = start_command("2 7")
    process.close_output()
    expect process.wait_for_exit(1m) == 3
  })
}

// Tests 2^127 - 1 from these states, as if memory had left them so.
fn run_from(good: State, spare: State) -> u8 {
  jobs = [Job { exponent: 127, stage: :testing(good, spare) }]
  run_search(Search { plan: Plan { first: 127, last: 127 }, jobs }, Settings {})
}

const went_back = "mersenne: M127 failed a check, and goes back to its last good state\n"

test "a run recovers from a failed check" with scenarios {
  good = State.start(127)
  scenarios.run(() => run_from(faults.damaged(good), good), autostart: false, () => {
    expect run_command("")
      == CommandResult { stdout: "M127 prime residue 0000000000000000\n", stderr: went_back }
  })
}

test "a run that can't recover gives no verdict" with scenarios {
  bad = faults.damaged(State.start(127))
  scenarios.run(() => run_from(bad, bad), autostart: false, () => {
    gave_up = "mersenne: M127 keeps failing its checks, so this machine may be faulty\n"
    expect run_command("") == CommandResult { exit_code: 1, stderr: went_back.repeat(2) + gave_up }
  })
}
