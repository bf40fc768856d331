// The command line, and the only module that reads or writes files.
import cli
import io
import system
import tasks
import ./catchments { Catchments }
import ./choosing
import ./grid { Grid, fit }
import ./mistakes
import ./picture { Picture }
import ./pixel { Side, max_side }
import ./plan { Limit, Plan }
import ./png
import ./report
import ./sample
import ./suggestions

// Shades a festival site by distance to the nearest water tap, and reports what each tap serves.
data Options {
  out: cli.File,                // where to write the map, as a PNG
  size: Side = 2000,            // pixels along the longer side
  limit: Limit = 100,           // water is too far beyond this distance
  check: SampleSize = 100_000,  // pixels to compare with an exhaustive search
  command: Command,
}

type Command =
  | map(plan: cli.File)               // map a site plan
  | sample(Sample)                    // invent a site and map it
  | suggest(plan: cli.File, Suggest)  // add taps where they'd help most, and map the result

// The plan that a command reads.
fn Command.source(self) -> cli.File? {
  if self is :map(file) | :suggest(file, _) { file } else { none }
}

data Sample {
  seed: Int = 1,         // which site to invent
  save_plan: cli.File?,  // also write its plan
}

data Suggest {
  taps: NewTaps = 1000,  // the most taps to add
  save_plan: cli.File?,  // also write the plan with its new taps
}

type NewTaps = Int where 1 <= it <= 1000
type SampleSize = Int where 1 <= it <= max_side * max_side

Sample is cli.Cli
Suggest is cli.Cli { taps as "--taps N" }

Options is cli.Cli {
  out as "-o --out IMAGE"
  size as "--size PIXELS"
  limit as "--limit METERS"
  check as "--check PIXELS"
  command as "COMMAND"
}

// The ways that a run can fail. Each one holds the message for the user.
type Failure = bad_plan(Text) | bad_file(Text) | unwritable(Text)

// No report comes from pixels that are wider than a tenth of its limit.
claim before report.write(_, mapped, limit, _) { 10 * mapped.grid.pixel_mm <= 1000 * limit }

fn stdout_path() -> Path { "/dev/stdout" }

fn read_plan(file: cli.File) -> Plan {
  contents = io.read(file.path()) catch e { fail Failure.bad_file("{e}") }
  plan.parse(contents) catch e { fail Failure.bad_plan("{file.text()}: {e}") }
}

fn save(path: Path, fill: fn(fn([u8]) fails io.Error) fails io.Error) {
  io.save_or_print(path, fill) catch e { fail Failure.unwritable("{e}") }
}

// Fails if an output can't be looked at, so that a later failure to compare it is the plan's. It
// can't be where the report goes either, unless that's a device such as /dev/null.
fn check_output(file: cli.File) {
  found = io.stat(file.path()) catch e { fail Failure.unwritable("{e}") }
  some(output) = found else return
  if output.kind is not :char_device { protect_report(file) }
}

fn protect_report(file: cli.File) {
  is_stdout = io.is_same_file(file.path(), stdout_path()) catch e { fail Failure.unwritable("{e}") }
  if is_stdout {
    fail Failure.bad_file("{file.text()} is standard output, where the report goes")
  }
}

// This only recognizes another name for the plan if the plan exists.
fn protect_plan(file: cli.File, options: Options) {
  is_same = io.is_same_file(file.path(), options.out.path()) catch e {
    fail Failure.bad_file("{e}")
  }

  if is_same {
    fail Failure.bad_file("the map would overwrite the plan, {file.text()}")
  }
}

// Refuses to put a plan with new taps where the plan being read, the report or the image is.
fn check_new_plan(file: cli.File, source: cli.File, options: Options) {
  (path, image) = (file.path(), options.out.path())
  is_source = io.is_same_file(source.path(), path) catch e { fail Failure.unwritable("{e}") }
  if is_source {
    fail Failure.bad_file("the saved plan would overwrite the plan being read, {source.text()}")
  }

  protect_report(file)
  protect_plan(file, options)

  is_image = is_same_new_file(path, image) catch e { fail Failure.unwritable("{e}") }
  if is_image {
    fail Failure.bad_file("the map would overwrite the plan, {file.text()}")
  }
}

// Whether two paths that lead to no file yet would lead to the same one.
fn is_same_new_file(a: Path, b: Path) -> Bool {
  not io.exists(a) and not io.exists(b) and io.is_within(a, b) and io.is_within(b, a)
}

fn save_plan(file: cli.File, site: Plan, options: Options) {
  // If the file is new, its other names only show once it's saved, so the paths are compared again.
  claim after save(_, _) returned _ { io.is_same_file(file.path(), options.out.path()) called }
  claim if succeeds {
    last io.is_same_file(file.path(), options.out.path()) returned false
  }

  check_output(file)
  protect_plan(file, options)
  save(file.path(), add => add(plan.to_json(site)))
  protect_plan(file, options)
}

fn save_map(path: Path, picture: Picture) {
  save(path, add => {
    png.write(
      picture.width,
      picture.height,
      picture.colors(),
      add,
      (top, count) => picture.paint(top, count),
    )
  })
}

fn check_plan(site: Plan, options: Options) {
  grid = fit(site, options.size)
  mistakes.check(site, grid, options.limit) catch e {
    fail Failure.bad_plan(match e {
      :in_degrees => "the boundary is under 1 m across: points are meters, not degrees"
      :too_coarse(stray_tap) => too_coarse_message(site, grid, options.limit, stray_tap)
    })
  }
}

fn too_coarse_message(site: Plan, grid: Grid, limit: Limit, stray_tap: Int?) -> Text {
  var message =
    "pixels of {grid.pixel_meters()} m are too coarse for a limit of {limit.with_commas()} m"
  message.add(": raise --size until they're at most a tenth of it")
  if stray_tap is some(i) {
    message.add(", or check tap {i + 1}, \"{site.taps[i].name}\", which is outside the boundary")
  }

  message
}

// Refuses any plan that can't be mapped, or whose file the report would be appended to.
fn assign_site(site: Plan, options: Options) -> Catchments {
  check_plan(site, options)
  assigned = catchments.assign(site, options.size) catch e {
    fail Failure.bad_plan(match e {
      catchments.EmptySite(_) => "the boundary encloses no pixel: check the plan, or raise --size"
      catchments.StrandedCamp(camp) => "the camping area \"{camp.name}\" covers no pixel of the site: check its outline, or raise --size"
    })
  }

  if options.command.source() is some(file) { check_output(file) }
  assigned
}

// Saves the plan's map, on which the last `new_taps` of its taps are new, and returns its report.
fn draw_site(site: Plan, options: Options, new_taps: Size) -> Text {
  // It's the report of this plan's catchments, for the limit and the sample that were asked for.
  claim if succeeds {
    any report.write(_, _, _, _) returned written { written == result }
  }

  claim before report.write(plan, mapped, limit, sample_size) {
    identical(plan, site)
      and limit == options.limit
      and sample_size == options.check
      and any catchments.assign(from, size) returned made {
        identical(from, site) and size == options.size and identical(made, mapped)
      }
  }

  // It saves a picture of those catchments too, for the same limit.
  claim if succeeds { save_map returned _ }
  claim before Picture.new(mapped, limit, _) {
    limit == options.limit and any catchments.assign(_, _) returned made { identical(made, mapped) }
  }

  claim catchments.assign.calls.size == if check_plan returned _ { 1 } else { 0 }

  assigned = assign_site(site, options)

  // The report is worked out while the map waits for the disk.
  out = options.out.path()
  (text, _) = tasks.all(
    () => report.write(site, assigned, options.limit, options.check),
    () => save_map(out, Picture(assigned, options.limit, new_taps)),
  )

  text
}

fn map_site(site: Plan, options: Options) {
  // It prints this plan's report, for the options that were given.
  claim if succeeds { print_report returned _ }
  claim before print_report(text) {
    any draw_site(plan, given, _) returned written {
      identical(plan, site) and identical(given, options) and written == text
    }
  }

  print_report(draw_site(site, options, 0))
}

fn suggest_taps(source: cli.File, request: Suggest, options: Options) {
  // The taps are chosen for the plan that was read, with the limit and the number that were asked
  // for.
  claim before choosing.choose(mapped, plan, limit, most) {
    limit == options.limit and most == request.taps and any read_plan(_) returned site {
      identical(plan, site) and any catchments.assign(from, size) returned made {
        identical(from, site) and size == options.size and identical(made, mapped)
      }
    }
  }

  claim before suggestions.add_taps(plan, choices) {
    (any read_plan(_) returned site { identical(plan, site) })
      and any choosing.choose(_, _, _, _) returned chosen { identical(chosen[..], choices) }
  }

  // One plan with those taps is mapped, listed, reported and saved.
  claim suggestions.add_taps.calls.size <= 1
  claim before draw_site(plan, given, _) {
    identical(given, options)
      and any suggestions.add_taps(_, _) returned made { identical(made, plan) }
  }

  claim before suggestions.write(plan, _, listed) {
    any suggestions.add_taps(_, choices) returned made {
      identical(made, plan) and identical(choices, listed)
    }
  }

  claim before save_plan(_, plan, _) {
    any draw_site(drawn, _, _) returned _ { identical(drawn, plan) }
  }

  claim before print_report(text) {
    (request.save_plan is none or save_plan returned _)
      and any draw_site(_, _, _) returned written { text.ends_with(written) }
  }

  claim if succeeds { print_report returned _ }

  site = read_plan(source)
  assigned = assign_site(site, options)
  if request.save_plan is some(file) { check_new_plan(file, source, options) }

  choices = choosing.choose(assigned, site, options.limit, request.taps)
  better = suggestions.add_taps(site, choices)
  text = draw_site(better, options, choices.size)
  if request.save_plan is some(file) { save_plan(file, better, options) }
  print_report("{suggestions.write(better, assigned.grid, choices)}\n{text}")
}

fn print_report(text: Str) {
  claim if succeeds { io.printed() == text.bytes }

  io.with_stdout(print => print(text)) catch e {
    fail Failure.unwritable("the report is incomplete: {e}")
  }
}

fn run(options: Options) {
  // Nothing is saved until the map's path has been compared with the plan's.
  claim before save_map(path, _) {
    path == options.out.path()
      and if options.command is :sample(request) {
        request.save_plan is none or save_plan returned _
      }
  }

  claim before io.save_or_print(_, _) {
    match options.command {
      :map(file) | :suggest(file, _) =>
        io.is_same_file(file.path(), options.out.path()) returned false
      :sample(request) => if request.save_plan is some(file) {
        io.is_same_file(file.path(), options.out.path()) returned false
      }
    }
  }

  // Nothing is saved until it's been found that the path isn't that of the plan being read.
  claim before io.save_or_print(out, _) {
    if options.command.source() is some(file) {
      out is some(path) and io.is_same_file(file.path(), path) returned false
    }
  }

  // Nothing is printed until it's been found that standard output isn't that plan either, or else
  // that the plan isn't a file which could be spoiled.
  claim never uses Stdout except [print_report, save]
  claim before print_report(_) {
    if options.command.source() is some(file) {
      io.is_same_file(file.path(), stdout_path()) returned false
        or any io.stat(path) returned found {
          path == file.path() and if found is some(source) { source.kind is :char_device }
        }
    }
  }

  check_output(options.out)
  match options.command {
    :map(file) => {
      protect_plan(file, options)
      map_site(read_plan(file), options)
    }
    :sample(request) => {
      site = sample.invent(request.seed)
      if request.save_plan is some(file) { save_plan(file, site, options) }
      map_site(site, options)
    }
    :suggest(file, request) => {
      protect_plan(file, options)
      suggest_taps(file, request, options)
    }
  }
}

// Whether printing to a stream would change the command's plan. One that can't be looked at is
// taken to be elsewhere, so that the error about it is still printed.
fn leads_to_plan(stream: Path, command: Command) -> Bool {
  file = command.source() else return false
  (io.is_same_file(file.path(), stream) and io.stat(file.path())?.kind == :file) catch _ { false }
}

// Prints the message, with any control characters escaped, and returns the code. It goes to
// standard error, or to standard output if that would spoil the plan, or else nowhere.
fn report_error(exit_code: u8, message: Str, command: Command) -> u8 {
  line: LogLine = "tapmap: {system.unquoted_line(message)}"
  if not leads_to_plan("/dev/stderr", command) { return io.report(exit_code, line) }
  if not leads_to_plan(stdout_path(), command) { Console.print("{line}") }
  exit_code
}

fn main() -> u8 {
  options = cli.read<Options>("tapmap") catch e { return cli.report(e) }
  run(options) catch failure {
    return match failure {
      :bad_plan(message) => report_error(1, message, options.command)
      :bad_file(message) => report_error(2, message, options.command)
      :unwritable(message) => report_error(3, message, options.command)
    }
  }

  0
}
