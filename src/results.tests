// What whole runs make of a results file, and what they add to it.
import server/scenarios { CommandResult, check_concurrent, run_command, write_file }
import ./record { with_crc }
import ./scenes { recorded, records_of, refuted_prime, text_of, with_tool }

fn run(arguments: Str) -> CommandResult { run_command("{arguments} --results results.txt") }

fn damaged_line(number: Int) -> Text {
  "mersenne: line {number} of results.txt is damaged, and won't be used\n"
}

fn disagree(exponent: Int) -> Text {
  "mersenne: the tests of M{exponent} in results.txt disagree, so none of them will be used\n"
}

test "a recorded prime needs no work" with scenarios {
  with_tool(() => {
    before = "# five weeks of work\n\nM136279841 prime residue 0000000000000000 2CB44DD9\n"
    write_file("results.txt", before)
    expect run("136279840 136279842{each("", " --factor-only")}") == CommandResult {
      stdout: text_of([
        "M136279840 composite factor 3",
        "M136279841 prime residue 0000000000000000",
        "M136279842 composite factor 3",
      ]),
    }

    expect recorded() == before
  })
}

test "records serve any depth, and a factor wins over a recorded composite" with scenarios {
  with_tool(() => {
    write_file("results.txt", text_of([
      "M101 no factor below 2^40 0AAE2F49",
      "M101 no factor below 2^16 9EBA7E39",
      "M103 composite residue 55099688AA375B3E 86091A09",
      "M109 no factor below 2^16 27F95839",
      "M109 composite residue 288BE38A641F9F62 0BCB4E52",
    ]))

    expect run("101 109 --factor-only --factor-bits 30") == CommandResult {
      stdout: text_of([
        "M101 no factor below 2^40",
        "M102 composite factor 3",
        "M103 composite residue 55099688AA375B3E",
        "M104 composite factor 3",
        "M105 composite factor 7",
        "M106 composite factor 3",
        "M107 no factor below 2^30",
        "M108 composite factor 3",
        "M109 composite factor 745988807",
      ]),
    }
  })
}

test "damaged lines are reported by their numbers, and aren't used" with scenarios {
  with_tool(() => {
    write_file(
      "results.txt",
      """
        M11 prime residue 0000000000000000 8672D8E7
        M11 composite factor 25 E4A606B4
        M13 composite factor 8191 F26B2E01
        M11 composite factor 2
        """,
    )

    expect run("11 13 --factor-bits 0") == CommandResult {
      stdout: text_of([
        "M11 composite residue 00000000000006C8",
        "M12 composite factor 3",
        "M13 prime residue 0000000000000000",
      ]),
      stderr: [1, 2, 3, 4].map(damaged_line).join(""),
    }

    // The last line was cut short, which doesn't spoil the next.
    added: List<Text> = [
      "M11 composite residue 00000000000006C8",
      "M13 prime residue 0000000000000000",
    ]
    expect recorded().ends_with("\nM11 composite factor 2\n" + records_of(added))
  })
}

test "a pasted factor serves any depth, and is left as it was written" with scenarios {
  with_tool(() => {
    write_file("results.txt", "M67 composite factor 193707721")
    for arguments in ["67 71", "67 71 --factor-only --factor-bits 0", "67 71 --factor-bits 16"] {
      expect run(arguments) == CommandResult {
        stdout: text_of([
          "M67 composite factor 193707721",
          "M68 composite factor 3",
          "M69 composite factor 7",
          "M70 composite factor 3",
          "M71 composite residue BB737B29D59E0C94",
        ]),
      }
    }

    expect recorded()
      == "M67 composite factor 193707721\n"
        + records_of(["M71 no factor below 2^16", "M71 composite residue BB737B29D59E0C94"])
  })
}

test "a pasted factor may have more than 64 bits" with scenarios {
  with_tool(() => {
    pasted = "# from a published list\nM2944999 composite factor 314584703073057080643101377\n"
    write_file("results.txt", pasted)
    expect run("2944998 2945000{each("", " --factor-only", " --factor-bits 64")}")
      == CommandResult {
        stdout: text_of([
          "M2944998 composite factor 3",
          "M2944999 composite factor 314584703073057080643101377",
          "M2945000 composite factor 3",
        ]),
      }

    expect recorded() == pasted
  })
}

test "the smallest factor in value wins, whatever its length, its low bits or its CRC"
    with scenarios {
  lines: List<Text> = [
    "M149 composite factor 8235109336690846723986161 238EF4AE",
    "M149 composite factor 86656268566282183151 \r",
    "M137 composite residue C20B8DA07AEDFF68 06EA7297",
    "M137 composite factor 32032215596496435569 48E6567E",
    "M137 composite factor 5439042183600204290159",
    "M139 composite factor 123876132205208335762278423601",
    "M139 composite factor 5625767248687 1469ACF6",
  ]

  with_tool(() => {
    write_file("results.txt", text_of(if each(false, true) { lines.reversed() } else { lines }))
    expect run("149") == CommandResult { stdout: "M149 composite factor 86656268566282183151\n" }
    expect run("137 139 --factor-only") == CommandResult {
      stdout: text_of([
        "M137 composite factor 32032215596496435569",
        "M138 composite factor 3",
        "M139 composite factor 5625767248687",
      ]),
    }
  })
}

test "a factor of 128 bits is used, and a larger one is damaged" with scenarios {
  with_tool(() => {
    write_file("results.txt", text_of([
      "M157 composite factor 214388671221792782576324712513502190671",
      "M167 composite factor 79638304766856507377778616296087448490695649",
    ]))

    expect run("157 167 --factor-only") == CommandResult {
      stdout: text_of([
        "M157 composite factor 214388671221792782576324712513502190671",
        "M158 composite factor 3",
        "M159 composite factor 7",
        "M160 composite factor 3",
        "M161 composite factor 127",
        "M162 composite factor 3",
        "M163 no factor below 2^16",
        "M164 composite factor 3",
        "M165 composite factor 7",
        "M166 composite factor 3",
        "M167 no factor below 2^16",
      ]),
      stderr: damaged_line(2),
    }
  })
}

test "a mistyped factor is reported by its line's number, and isn't used" with scenarios {
  with_tool(() => {
    write_file("results.txt", text_of([
      "M137 composite factor 32032215596496435596",
      "M137 composite factor 340282366920938463495406823028264647025",  // 2^128 too large
      "M137 composite factor 32032215596496435569 00000000",
    ]))

    expect run("137") == CommandResult {
      stdout: "M137 composite residue C20B8DA07AEDFF68\n",
      stderr: [1, 2, 3].map(damaged_line).join(""),
    }
  })
}

test "a test or a depth that has no CRC is damaged" with scenarios {
  with_tool(() => {
    write_file("results.txt", "M67 prime residue 0000000000000000\nM67 no factor below 2^40\n")
    expect run("67 --factor-only") == CommandResult {
      stdout: "M67 no factor below 2^16\n",
      stderr: damaged_line(1) + damaged_line(2),
    }
  })
}

test "only blank lines, comments and trailing white space are ignored" with scenarios {
  with_tool(() => {
    (larger, smaller) =
      (with_crc("M29 composite factor 2089"), with_crc("M29 composite factor 1103"))
    write_file("results.txt", concat(["#\n \t\r\n{larger} \t\r\n #\n", [0xff, 0], "\n{smaller}"]))
    expect run("29") == CommandResult {
      stdout: "M29 composite factor 1103\n",
      stderr: damaged_line(4) + damaged_line(5),
    }
  })
}

test "tests that disagree are reported, and none of them is used" with scenarios {
  with_tool(() => {
    write_file("results.txt", text_of([
      "M67 prime residue 0000000000000000 77253014",
      "M67 composite residue 0123456789ABCDEF 64BE11C7",
    ]))

    expect run("67 --factor-only").stdout == "M67 no factor below 2^16\n"
    expect run("4") == CommandResult { stdout: "M4 composite factor 3\n", stderr: disagree(67) }
    expect run("67")
      == CommandResult { stdout: "M67 composite residue 677D24EE8AE3B2C2\n", stderr: disagree(67) }
  })
}

test "a recorded prime that has a factor in the file is reported, in the range or not"
    with scenarios {
  with_tool(() => {
    write_file("results.txt", text_of([
      "M23 prime residue 0000000000000000 DD6569F2",
      each("M23 composite factor 47", "M23 composite factor 178481 263A8CC5"),
      "M31 prime residue 0000000000000000 D352F414",
    ]))

    expect run("31")
      == CommandResult { stdout: "M31 prime residue 0000000000000000\n", stderr: refuted_prime(23) }

    write_file(
      "results.txt",
      "M23 prime residue 0000000000000000 DD6569F2\nM23 composite factor 47\n",
    )
    expect run("23")
      == CommandResult { stdout: "M23 composite factor 47\n", stderr: refuted_prime(23) }

    write_file("results.txt", text_of([
      "M67 composite factor 193707721 712E92EA",
      "M67 prime residue 0000000000000000 77253014",
    ]))

    expect run("66 68 --factor-only") == CommandResult {
      stdout: "M66 composite factor 3\nM67 composite factor 193707721\nM68 composite factor 3\n",
      stderr: refuted_prime(67),
    }
  })
}

test "a file that can't be used is named, before any work" with scenarios {
  with_tool(() => {
    write_file("kept/note.txt", "a folder\n")
    file = each("kept", "missing/results.txt")
    result = run_command("31 --results {file}")
    expect result.exit_code == 2 and result.stdout == "" and result.stderr.contains(file)
  })
}

test "a range is factored, deepened and then tested, and each result is recorded once"
    with scenarios {
  with_tool(() => {
    expect run("59 67 --factor-only --factor-bits 20") == CommandResult {
      stdout: text_of([
        "M59 composite factor 179951",
        "M60 composite factor 3",
        "M61 no factor below 2^20",
        "M62 composite factor 3",
        "M63 composite factor 7",
        "M64 composite factor 3",
        "M65 composite factor 31",
        "M66 composite factor 3",
        "M67 no factor below 2^20",
      ]),
    }

    expect run("67 --factor-only --factor-bits 28")
      == CommandResult { stdout: "M67 composite factor 193707721\n" }

    for _ in 0..2 {
      expect run("59 67") == CommandResult {
        stdout: text_of([
          "M59 composite factor 179951",
          "M60 composite factor 3",
          "M61 prime residue 0000000000000000",
          "M62 composite factor 3",
          "M63 composite factor 7",
          "M64 composite factor 3",
          "M65 composite factor 31",
          "M66 composite factor 3",
          "M67 composite factor 193707721",
        ]),
      }
    }

    expect recorded() == records_of([
      "M59 composite factor 179951",
      "M61 no factor below 2^20",
      "M67 no factor below 2^20",
      "M67 composite factor 193707721",
      "M61 prime residue 0000000000000000",
    ])
  })
}

test "the largest exponents get the same lines when they're recorded" with scenarios {
  with_tool(() => {
    for bits in [40, 36] {
      expect run("4000000005 4000000014 --factor-only --factor-bits {bits}").stdout == text_of([
        "M4000000005 composite factor 7",
        "M4000000006 composite factor 3",
        "M4000000007 no factor below 2^40",
        "M4000000008 composite factor 3",
        "M4000000009 no factor below 2^40",
        "M4000000010 composite factor 3",
        "M4000000011 composite factor 7",
        "M4000000012 composite factor 3",
        "M4000000013 composite factor 2^569-1",
        "M4000000014 composite factor 3",
      ])
    }

    expect run("4293001439 4293001443 --factor-only --factor-bits 40").stdout == text_of([
      "M4293001439 composite factor 2^71-1",
      "M4293001440 composite factor 3",
      "M4293001441 composite factor 2^65521-1",
      "M4293001442 composite factor 3",
      "M4293001443 composite factor 7",
    ])
  })
}

test "a search is recorded whatever follows it, unless it had no depth" with scenarios {
  with_tool(() => {
    _ = run("4 --factor-only")
    _ = run("61 --factor-only --factor-bits 0")
    expect recorded() == ""
    for arguments in ["67", "67 --factor-bits 17", "67 --factor-bits 9", "7 --factor-bits 1"] {
      expect run(arguments).exit_code == 0
    }

    expect recorded() == records_of([
      "M67 no factor below 2^16",
      "M67 composite residue 677D24EE8AE3B2C2",
      "M67 no factor below 2^17",
      "M7 no factor below 2^1",
      "M7 prime residue 0000000000000000",
    ])
  })
}

test "a disputed test is run each time, but recorded once" with scenarios {
  with_tool(() => {
    wrong: List<Text> = [
      "M11 composite residue 0000000000000001",
      "M11 prime residue 0000000000000000",
    ]
    write_file("results.txt", records_of(wrong))
    for _ in 0..2 { expect run("11 --factor-bits 0").stderr == disagree(11) }
    expect recorded() == records_of(wrong) + records_of(["M11 composite residue 00000000000006C8"])
  })
}

test "two runs that share a file lose no record, and add none twice" with scenarios {
  with_tool(() => {
    write_file("results.txt", each("", "M11 composite factor 2", "M11 composite factor 89"))
    check_concurrent("11 13 --results results.txt", "13 17 --results results.txt")
  })
}
