// The command line. The other tests of whole runs reach main's private functions through the two
// helpers here.
import server/scenarios { CommandResult, run_command, start_command }
import ./model
import ./run { run_of }
import ./scenes { with_tool }
import ./search { Search }

// Does what main would with a command line that could give these settings.
pub fn run_with(plan: Plan, settings: Settings) -> u8 {
  until_signal(() => run_plan(plan, settings))
}

// Does what main would, if it held this search.
pub fn run_search(take search: Search, results: Path? = none) -> u8 {
  var run = run_of(search, results) catch _ { return 2 }
  run.to_end() catch stop { return report(stop) }
  0
}

test "each exponent in the range gets a line" with scenarios {
  with_tool(() => {
    expect run_command("2 13") == CommandResult {
      stdout: """
        M2 prime residue 0000000000000000
        M3 prime residue 0000000000000000
        M4 composite factor 3
        M5 prime residue 0000000000000000
        M6 composite factor 3
        M7 prime residue 0000000000000000
        M8 composite factor 3
        M9 composite factor 7
        M10 composite factor 3
        M11 composite factor 23
        M12 composite factor 3
        M13 prime residue 0000000000000000

        """,
    }

    expect run_command("4294967295") == CommandResult { stdout: "M4294967295 composite factor 7\n" }
  })
}

test "a composite exponent's factor is written out only if it fits in 64 bits" with scenarios {
  with_tool(() => {
    expect run_command("4488 4490") == CommandResult {
      stdout: "M4488 composite factor 3\nM4489 composite factor 2^67-1\nM4490 composite factor 3\n",
    }
  })
}

test "numbers that are squared in floats get their verdicts and residues" with scenarios {
  with_tool(() => {
    expect run_command("9689 9697 --factor-bits 0 --save-every 1h") == CommandResult {
      stdout: """
        M9689 prime residue 0000000000000000
        M9690 composite factor 3
        M9691 composite factor 2047
        M9692 composite factor 3
        M9693 composite factor 7
        M9694 composite factor 3
        M9695 composite factor 31
        M9696 composite factor 3
        M9697 composite residue A23DAD2328692889

        """,
    }
  })
}

test "factors are tried first, as far as the user asks" with scenarios {
  with_tool(() => {
    expect run_command("11").stdout == "M11 composite factor 23\n"
    expect run_command("11 --factor-bits 4").stdout == "M11 composite residue 00000000000006C8\n"
    expect run_command("67 --factor-bits 28").stdout == "M67 composite factor 193707721\n"
  })
}

test "a run that only factors gives each survivor's depth, even past the square root"
    with scenarios {
  with_tool(() => {
    expect run_command("67 --factor-only") == CommandResult { stdout: "M67 no factor below 2^16\n" }
    expect run_command("2 --factor-only --factor-bits 64").stdout == "M2 no factor below 2^64\n"
    expect run_command("11 --factor-only --factor-bits 0").stdout == "M11 no factor below 2^0\n"
    expect run_command("2 40 --factor-only --factor-bits 9").stdout
      == model.factor_only_output(2, 40, 9)
  })
}

test "a wrong command line is refused" with scenarios {
  with_tool(() => {
    for arguments in [
      "",
      "1",
      "0 5",
      "-3",
      "7 5",
      "x",
      "4294967296",
      "2 3 4",
      "11 --factor-bits 65",
    ] {
      result = run_command(arguments)
      expect result.exit_code == 2 and result.stdout == ""
    }
  })
}

test "a refusal names the argument that's wrong" with scenarios {
  with_tool(() => {
    expect run_command("7 5").stderr.contains("LAST")
    expect run_command("11 --factor-bits 65").stderr.contains("factor-bits")
  })
}

test "output that can't be written is reported" with scenarios {
  with_tool(() => {
    process = start_command("2 7")
    process.close_output()
    expect process.wait_for_exit(1m) == 3
  })
}
