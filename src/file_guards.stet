// Keeps a run's files apart, so that writing one never spoils another. There are up to four:
// - the *source*, which is the plan that `map` or `suggest` reads
// - the *saved plan*, which `sample` or `suggest` may write
// - the *image*
// - the *report*, which goes to standard output
//
// Each `keep_a_from_b` refuses the run if writing `a` would land on `b`.
import cli
import io
import ./failure { Failure }

pub fn stdout_path() -> Path { "/dev/stdout" }

// This comes first. It fails if the image can't be looked at, so that a later failure to compare
// the image with a plan is the plan's.
pub fn keep_image_from_report(image: cli.File) { refuse_stdout_unless_device(image) }

pub fn keep_image_from_source(image: cli.File, source: cli.File) {
  refuse_existing_image(source, image)
}

// This only recognizes another name for the saved plan once that exists.
pub fn keep_image_from_saved_plan(image: cli.File, saved: cli.File) {
  refuse_existing_image(saved, image)
}

pub fn keep_report_from_source(source: cli.File) { refuse_stdout_unless_device(source) }

pub fn keep_saved_plan_from_report(saved: cli.File) { refuse_stdout_unless_device(saved) }

// `suggest` saves its plan last, so it asks this before it writes anything. It's stricter than the
// two guards above for a saved plan, since it covers devices, and files that don't exist yet.
pub fn keep_saved_plan_from_all(saved: cli.File, source: cli.File, image: cli.File) {
  is_source = io.is_same_file(source.path(), saved.path()) catch e {
    fail Failure.unwritable("{e}")
  }

  if is_source {
    fail Failure.bad_file("the saved plan would overwrite the plan being read, {source.text()}")
  }

  refuse_stdout(saved)
  refuse_existing_image(saved, image)
  refuse_future_image(saved, image)
}

// Whether an error that's printed to a stream would change the source. One that can't be looked at
// is taken to be elsewhere, so that the error about it is still printed.
pub fn would_spoil_source(stream: Path, source: cli.File?) -> Bool {
  file = source else return false
  (io.is_same_file(file.path(), stream) and io.stat(file.path())?.kind == :file) catch _ { false }
}

// A device, such as a terminal or /dev/null, has no contents to spoil.
fn refuse_stdout_unless_device(file: cli.File) {
  found = io.stat(file.path()) catch e { fail Failure.unwritable("{e}") }
  some(stat) = found else return
  if stat.kind is not :char_device { refuse_stdout(file) }
}

fn refuse_stdout(file: cli.File) {
  is_stdout = io.is_same_file(file.path(), stdout_path()) catch e { fail Failure.unwritable("{e}") }
  if is_stdout {
    fail Failure.bad_file("{file.text()} is standard output, where the report goes")
  }
}

// Refuses a plan's path if it leads to the same file as the image's.
fn refuse_existing_image(plan: cli.File, image: cli.File) {
  is_image = io.is_same_file(plan.path(), image.path()) catch e { fail Failure.bad_file("{e}") }
  if is_image { fail overwritten_by_image(plan) }
}

// The same, for two paths that lead to no file yet.
fn refuse_future_image(plan: cli.File, image: cli.File) {
  (a, b) = (plan.path(), image.path())
  is_image = (not io.exists(a)
      and not io.exists(b)
      and io.is_within(a, b)
      and io.is_within(b, a)) catch e {
    fail Failure.unwritable("{e}")
  }

  if is_image { fail overwritten_by_image(plan) }
}

fn overwritten_by_image(plan: cli.File) -> Failure {
  :bad_file("the map would overwrite the plan, {plan.text()}")
}
