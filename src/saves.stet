// Checkpoints on disk. Each is saved twice, so that damage to one file costs nothing.
//
// Every plan has its own files, and two runs of one plan compute the same things, so either's work
// is right for both. They take turns at each file, and leave it with the further work. A run may be
// suspended during its turn, so the others then make do with one file, and both are always read.
import file_changes
import io
import tasks
import ./checkpoint
import ./ledger { KeptTest }
import ./records { Records }
import ./search { Plan, Search }

pub type SaveError = damaged_in_memory | disk(io.Error)

// A run waits this long for its turn at a file, and tries again only if it got neither.
const turn_wait = 200ms
const longest_wait = 20s

// Another run's checkpoint may have had some work that this search lacks, or all that it has too.
pub type Saved = alone | with_other_work | not_needed

// One run's access to the folder of checkpoints.
pub type Saves {
  folder: Path,
  // This tells the bytes that the run last saved or loaded from another run's. Its own hold no work
  // that it lacks, so it needn't decode and compare them, which would double the time of a save.
  last_own: Fingerprint? = none,
}

// A checkpoint ends in its CRC.
data Fingerprint { size: Size, crc: u32? }

fn Fingerprint.of(encoded: [u8]) -> Fingerprint {
  Fingerprint { size: encoded.size, crc: encoded.le32(encoded.size - 4) }
}

pub fn Saves.new(folder: Path) -> Saves { Saves { folder } }

fn Saves.is_own(self, encoded: [u8]) -> Bool { @last_own == Fingerprint.of(encoded) }

fn Saves.files(self, plan: Plan) -> [Path; 2] {
  depth = if plan.factor_bits is some(bits) { "-{bits}bits" } else { "" }
  kind = if plan.factor_only { "-factor-only" } else { "" }
  name = "M{plan.first}-{plan.last}{depth}{kind}"
  ["{@folder}/{name}.save", "{@folder}/{name}.copy"]
}

// Returns none if there's no good checkpoint. But it fails if there's none and a file can't be
// read, since starting over would replace work that may still be good.
pub fn Saves.load(edit self, plan: Plan) -> Search? {
  claim if succeeds and result is some(search) { search.plan == plan }

  var found: Search? = none, read_error: io.Error? = none
  for file in @files(plan) {
    encoded = io.read(file) catch e {
      if e.reason is not :missing { read_error = e }
      continue
    }

    if @is_own(encoded) { continue }
    search = checkpoint.decode(encoded, plan) else {
      if found is none { Log.line("mersenne: {file} is damaged, and won't be used") }
      continue
    }

    match found?.own_work().beside(search.own_work()) {
      some(:has_all) => {}
      none | some(:behind) => (found, @last_own) = (search, Fingerprint.of(encoded))
      some(:apart(both)) => found = Search.with_ledger(plan, both)
    }
  }

  if found is none and read_error is some(e) { fail e }
  found
}

pub fn Saves.save(edit self, search: Search) -> Saved {
  // The bytes that a save writes are the ones that were checked. They're handed to `take_turn`,
  // whose claims go on from there, and nothing else writes.
  claim before Saves.take_turn(_, _, _, handed) { encode_checked(search) returned handed }

  claim never uses files except [io.make_folders, Saves.take_turn]

  encoded = encode_checked(search)
  io.make_folders(@folder) catch e { fail SaveError.disk(e) }
  [first, second] = @files(search.plan)
  began = Clock.monotonic()
  loop {
    match combined(@take_turn(first, search, encoded), @take_turn(second, search, encoded)) {
      :taken(saved) => {
        @last_own = Fingerprint.of(encoded)
        return saved
      }
      :busy(_) if Clock.monotonic() - began < longest_wait => continue
      :busy(e) | :failed(e) => fail SaveError.disk(e)
    }
  }
}

// What came of trying to update a file. It's busy while another run has its turn.
type Turn = taken(Saved) | busy(io.Error) | failed(io.Error)

// A failure at either file is the save's. But if one is only busy, the other will do.
fn combined(first: Turn, second: Turn) -> Turn {
  match (first, second) {
    (_, :failed(_)) => second
    (:failed(_), _) | (_, :busy(_)) => first
    (:busy(_), _) => second
    (:taken(one), :taken(other)) => :taken(if one == other { one } else { :with_other_work })
  }
}

fn Saves.take_turn(self, file: Path, search: Search, encoded: [u8]) -> Turn {
  claim io.update.calls.size <= 1
  claim never uses files except [io.update]

  // `io.update` takes only bytes from its closure, which it calls again if the file changes.
  var last_choice = Saved.alone
  io.update(file, wait: turn_wait, had => {
    // The file gets the bytes that were handed in, or keeps its own, or gets merged work that has
    // passed the same check.
    claim if succeeds {
      result == encoded
        or had == result[..]
        or (last encode_checked returned merged and result == merged)
    }

    (contents, choice) = @next_contents(had, search, encoded)
    last_choice = choice
    contents
  }) catch io.Error(e) {
    return if e.reason is :busy { :busy(e) } else { :failed(e) }
  }

  :taken(last_choice)
}

// Returns what a file should hold, given what it had and the search's checked bytes.
fn Saves.next_contents(self, had: [u8]?, search: Search, encoded: [u8]) -> (List<u8>, Saved) {
  if had is some(bytes) and @other_search(bytes, search.plan) is some(other) {
    match search.own_work().beside(other.own_work()) {
      :has_all => {}
      :behind => return (copy bytes, :not_needed)
      :apart(both) =>
        return (encode_checked(Search.with_ledger(search.plan, both)), :with_other_work)
    }
  }

  (copy encoded, :alone)
}

fn encode_checked(search: Search) -> List<u8> {
  claim if succeeds {
    last checkpoint.encode_checked(search) returned some(checked) and result == checked
  }

  checkpoint.encode_checked(search) else fail SaveError.damaged_in_memory
}

// Removes the checkpoint, unless another run has saved tests in it that have to be kept. Then it
// returns those.
pub fn Saves.remove(self, search: Search, records: Records) -> List<KeptTest> {
  paths = @files(search.plan)
  loop {
    seen = paths.map(file => file_changes.snapshot(file))
    for snapshot in seen {
      other = @other_search(snapshot.bytes, search.plan) else continue
      tests = search.own_work().merged_with(other.own_work()).tests_to_keep(records)
      if not tests.is_empty() { return tests }
    }

    {
      for at, file in paths {
        if seen[at].bytes is none { continue }
        tasks.limit_waits(longest_wait, () => seen[at].remove_if_unchanged(file))
      }
    } catch io.Error { reason: :changed, .. } {
      continue
    }

    return []
  }
}

// Returns none unless these bytes are a good checkpoint that another run saved.
fn Saves.other_search(self, had: [u8]?, plan: Plan) -> Search? {
  encoded = try had
  if @is_own(encoded) { none } else { checkpoint.decode(encoded, plan) }
}
