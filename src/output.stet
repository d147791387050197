// Standard output, written so that a signal doesn't leave part of a line. A factor that's cut short
// would read as another, which is false.
import io
import tasks

// A pipe takes this many bytes all at once or not at all, even from a run that's then killed.
const max_write = 4096

// This is the line of a factor of 128 bits.
const longest_line = 69
pub const lines_per_write = max_write / longest_line

// A terminal or a socket may take part of any write, so a signal can still cut a line there.
pub type WriteError = interrupted | line_cut(rest: Text) | lost(io.Error)

pub fn write(lines: Str) {
  require lines.size <= max_write
  claim if succeeds { io.printed() == lines.bytes }

  match Stdout.write_unbuffered(lines, 0) {
    :done => {}
    :canceled | :timed_out => fail WriteError.interrupted
    :torn(size) if lines[size - 1] == '\n' => fail WriteError.interrupted
    :torn(size) => fail WriteError.line_cut("{lines[size..].cut('\n').0}\n")
    :failed(reason) => fail WriteError.lost(io.Error { path: "standard output", reason })
    :malformed => fail WriteError.lost(io.Error { path: "standard output", reason: :other })
  }
}

// Returns false unless the reader takes the rest of the line soon. The save is waiting.
pub fn finish_line(rest: Str) -> Bool {
  tasks.uncanceled(500ms, () => Stdout.write_unbuffered(rest, 0)) is :done
}
