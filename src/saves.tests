// These tests save and load on a simulated machine, as runs of one plan would.
import server/scenarios { check_concurrent, read_file_bytes, run_command, start_command }
import ./records
import ./search { fresh }

// Two tests, and a search that ends on M71's factor.
const plan = Plan { first: 61, last: 71, factor_bits: 20 }

type Rounds = Int where 0 <= it <= 40
type Cores = Int where 1 <= it <= 3

// A recorded depth spares a run its searches, and a recorded prime the whole exponent.
table Recorded | lines: List<Text> {
  no_file      | []
  depths       | ["M61 no factor below 2^19", "M67 no factor below 2^20"]
  prime        | ["M61 prime residue 0000000000000000"]
}

data Run { rounds: Rounds, cores: Cores, recorded: Recorded }

fn Run.search(self) -> Search {
  known = records.of(@recorded.lines)
  var search = fresh(plan, has_results: @recorded is not :no_file)
  for _ in 0..@rounds { search.advance(2000, @cores, known) }
  search
}

// For each prime exponent, the candidates that were tried and the steps that were taken.
fn amounts(search: Search) -> List<Int> {
  work = search.own_work().work
  [61, 67, 71].flat_map(exponent => {
    own = work.get(exponent) else return [0, 0]
    steps = match own.test {
      :not_begun => 0
      :unfinished(state) => state.steps
      :finished(_) => exponent
    }

    [own.tried.end - own.tried.next, steps]
  })
}

// The command `N` saves the Nth run, and with no argument it prints what a run would resume from.
fn with_runs(runs: [Run], scene: fn()) {
  searches = runs.map(run => run.search())
  scenarios.run(() => save_or_load(searches) catch _ { 1 }, autostart: false, scene)
}

fn save_or_load(searches: [Search]) -> u8 {
  var saves = Saves.new("checkpoints")
  if Env.args() is [number] {
    _ = saves.save(searches[number.to_int() else panic("it's a number")])
  } else if saves.load(plan) is some(search) {
    Console.print("{amounts(search)}")
  }

  0
}

fn expect_furthest_of(runs: [Run]) {
  all = runs.map(run => amounts(run.search()))
  furthest =
    List.filled_by(6, at => all.map(amount => amount[at]).max() else panic("there's a run"))
  expect run_command("").stdout == "{furthest}\n"
}

test "no save loses any work that an earlier one had" (a: Run, b: Run, c: Run) with scenarios {
  with_runs([a, b, c], () => {
    for number in 0..3 { expect run_command("{number}").exit_code == 0 }
    expect_furthest_of([a, b, c])
  })
}

test "each file gets just the checked bytes, unless it has work that they lack" (a: Run, b: Run)
    with scenarios {
  (first, second) = (a.search(), b.search())
  expected = match second.own_work().beside(first.own_work()) {
    :has_all => second
    :behind => first
    :apart(both) => Search.with_ledger(plan, both)
  }

  with_runs([a, b], () => {
    for (command, held) in [("0", first), ("1", expected)] {
      expect run_command(command).exit_code == 0
      for kind in ["save", "copy"] {
        expect read_file_bytes("checkpoints/M61-71-20bits.{kind}") == checkpoint.encode(held)
      }
    }
  })
}

fn turn(name: Str) -> Turn {
  match name {
    "busy" => :busy(io.error("file", :busy))
    "full" => :failed(io.error("file", :full))
    "denied" => :failed(io.error("file", :denied))
    else => :taken(Saved.from_name(name) else panic("it's a way to save"))
  }
}

test "a save fails if either file does, and waits only if both are busy" {
  for (first, second, both) in [
    ("alone", "alone", "alone"),
    ("not_needed", "not_needed", "not_needed"),
    ("alone", "not_needed", "with_other_work"),
    ("busy", "alone", "alone"),
    ("not_needed", "busy", "not_needed"),
    ("busy", "busy", "busy"),
    ("alone", "full", "full"),
    ("full", "alone", "full"),
    ("busy", "full", "full"),
    ("full", "busy", "full"),
    ("full", "denied", "denied"),
  ] {
    expect combined(turn(first), turn(second)) == turn(both)
  }
}

const earlier = Run { rounds: 7, cores: 1, recorded: :no_file }
const later = Run { rounds: 12, cores: 1, recorded: :no_file }
const apart = Run { rounds: 5, cores: 2, recorded: :depths }

test "a run that's suspended anywhere in its save sets no other back" with scenarios {
  with_runs([earlier, each(later, apart)], () => {
    if each(false, true) { expect run_command("0").exit_code == 0 }
    (first, second) = each(("0", "1"), ("1", "0"))
    check_concurrent(first, second, reads: [""])
  })
}

test "runs that are stopped at once keep all of their work" with scenarios {
  runs: List<Run> = each([earlier, later], [later, apart], [earlier, later, apart])
  with_runs(runs, () => {
    simulate(only: [], () => {
      for process in List.filled_by(runs.size, number => start_command("{number}")) {
        expect process.wait_for_exit(1h) == 0
      }
    })

    expect_furthest_of(runs)
  })
}
