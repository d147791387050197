// mersenne FIRST [LAST] [OPTIONS]
import cli
import cores
import io
import ./mersenne { Exponent }
import ./run { Settings }
import ./search { Plan, Search }
import ./trial { Bits }

// Tests whether 2^p - 1 is prime, for each exponent p from FIRST to LAST.
data Options {
  first: Exponent,
  last: Exponent?,     // the same as FIRST if it's left out
  factor_bits: Bits?,  // try factors below 2^N (by default, N grows with the exponent)
} where first <= (last else first), "LAST is below FIRST"

Options is cli.Cli {
  first as "FIRST", last as "LAST", factor_bits as "--factor-bits N"
}

fn main() -> u8 {
  options = cli.read<Options>("mersenne") catch e { return cli.report(e) }
  plan = Plan {
    first: options.first,
    last: options.last else options.first,
    factor_bits: options.factor_bits,
  }

  run_search(Search { plan }, Settings { cores: cores.count() })
}

fn run_search(take search: Search, settings: Settings) -> u8 {
  run.to_end(edit search, settings) catch stop {
    return match stop {
      :checks_keep_failing(exponent) => io.report(
        1,
        "mersenne: M{exponent} keeps failing its checks, so this machine may be faulty",
      )
      :output_lost(e) => io.report(3, "mersenne: output was lost: {e}")
    }
  }

  0
}
