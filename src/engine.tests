import system { FakeDisk }

with Fs, Disk, FileInfo, FileControl = FakeDisk.new()

// These three reach the engine's private functions, for the tests in src/tests/.

// Keeps other runs off the file until the result is dropped.
pub fn hold_lock() -> io.File { own("a") }

// Starts a job with this plan, whatever the file begins with.
pub fn start_planned(chosen: Plan, max_batches: Size?) -> Status {
  run_owned("a", own("a"), none, chosen, max_batches)
}

// Does what `run` would if the planner chose this plan.
pub fn run_planned(chosen: Plan, max_batches: Size?) -> Status {
  run_wanted("a", :planned(chosen), max_batches)
}
