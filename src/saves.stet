// Checkpoints on disk. Each is saved twice, so that damage to one file costs nothing.
//
// There's no lock. Every plan has its own files, a save replaces a file whole, and two runs of one
// plan compute the same things, so either's checkpoint is right for both.
import io
import ./checkpoint
import ./search { Plan, Search }

pub type SaveError = damaged_in_memory | disk(io.Error)

// The first is written first, so it's never the older one.
fn files(folder: Path, plan: Plan) -> [Path; 2] {
  depth = if plan.factor_bits is some(bits) { "-{bits}bits" } else { "" }
  kind = if plan.factor_only { "-factor-only" } else { "" }
  name = "M{plan.first}-{plan.last}{depth}{kind}"
  ["{folder}/{name}.save", "{folder}/{name}.copy"]
}

// Returns none if there's no good checkpoint. But it fails if there's none and a file can't be
// read, since starting over would replace work that may still be good.
pub fn load(folder: Path, plan: Plan) -> Search? {
  claim if succeeds and result is some(search) { search.plan == plan }

  var read_error: io.Error? = none
  for file in files(folder, plan) {
    encoded = io.read(file) catch e {
      if e.reason is not :missing { read_error = e }
      continue
    }

    if checkpoint.decode(encoded, plan) is some(search) { return search }
    Log.line("mersenne: {file} is damaged, and won't be used")
  }

  if read_error is some(e) { fail e }
  none
}

pub fn save(folder: Path, search: Search) {
  // A good checkpoint is only ever replaced by bytes that can be resumed from.
  claim before io.save(_, written) { last checkpoint.decode(written, _) returned some(_) }

  // They hold this search, which is undamaged. So by `checkpoint.reads_back` it resumes as it was.
  claim before io.save(_, written) {
    written == checkpoint.encode(search)
      and every stage in search.stages() { checkpoint.is_intact(stage) }
  }

  // Any but a plain search is saved only if its own work reads back as it is.
  claim before io.save(_, _) {
    search.set_aside is none
      or (last checkpoint.decode returned some(restored)
        and last Search.own_work returned work
        and restored.set_aside == work)
  }

  encoded = checkpoint.encode(search)
  restored = checkpoint.decode(encoded, search.plan) else fail SaveError.damaged_in_memory
  if search.set_aside is not none and restored.set_aside != search.own_work() {
    fail SaveError.damaged_in_memory
  }

  // A checkpoint has only one of a state's two counts, so reading it back can't compare them.
  if search.jobs.any(job => job.stage is :testing(good, _) and not good.is_intact()) {
    fail SaveError.damaged_in_memory
  }

  {
    io.make_folders(folder)
    for file in files(folder, search.plan) { io.save(file, encoded) }
  } catch e {
    fail SaveError.disk(e)
  }
}

pub fn remove(folder: Path, plan: Plan) {
  for file in files(folder, plan) { io.remove(file) }
}
