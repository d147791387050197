// Returns a run that goes on from this search, even if no checkpoint could hold it.
pub fn run_of(take search: Search, results: Path?) -> Run {
  settings = Settings { folder: "checkpoints", save_every: 1m, results }
  Run { search, results: Results.open(results), saves: Saves.new(settings.folder), settings }
}
