// The command line, and the only module that reads or writes files.
import cli
import io
import system
import tasks
import ./catchments { Catchments }
import ./choosing
import ./failure { Failure }
import ./file_guards { stdout_path, would_spoil_source }
import ./picture { Picture }
import ./pixel { Side, max_side }
import ./plan { Limit, Plan, parse, to_json }
import ./png
import ./refusals
import ./report
import ./sample
import ./suggestions

// Shades a festival site by distance to the nearest water tap, and reports what each tap serves.
data Options {
  out: cli.File,                // where to write the map, as a PNG
  size: Side = 2000,            // pixels along the longer side
  limit: Limit = 100,           // water is too far beyond this distance
  check: SampleSize = 100_000,  // pixels to compare with an exhaustive search
  command: Command,
}

type Command =
  | map(plan: cli.File)               // map a site plan
  | sample(Sample)                    // invent a site and map it
  | suggest(plan: cli.File, Suggest)  // add taps where they'd help most, and map the result

// The plan that a command reads.
fn Command.source(self) -> cli.File? {
  if self is :map(file) | :suggest(file, _) { file } else { none }
}

data Sample {
  seed: Int = 1,         // which site to invent
  save_plan: cli.File?,  // also write its plan
}

data Suggest {
  taps: NewTaps = 1000,  // the most taps to add
  save_plan: cli.File?,  // also write the plan with its new taps
}

type NewTaps = Int where 1 <= it <= 1000
type SampleSize = Int where 1 <= it <= max_side * max_side

Sample is cli.Cli
Suggest is cli.Cli { taps as "--taps N" }

Options is cli.Cli {
  out as "-o --out IMAGE"
  size as "--size PIXELS"
  limit as "--limit METERS"
  check as "--check PIXELS"
  command as "COMMAND"
}

// No report comes from pixels that are wider than a tenth of its limit.
claim before report.write(_, mapped, limit, _) { 10 * mapped.grid.pixel_mm <= 1000 * limit }

fn read_plan(file: cli.File) -> Plan {
  contents = io.read(file.path()) catch e { fail Failure.bad_file("{e}") }
  parse(contents) catch e { fail Failure.bad_plan("{file.text()}: {e}") }
}

fn save(path: Path, fill: fn(fn([u8]) fails io.Error) fails io.Error) {
  io.save_or_print(path, fill) catch e { fail Failure.unwritable("{e}") }
}

fn save_plan(file: cli.File, plan: Plan, options: Options) {
  // If the file is new, its other names only show once it's saved, so the paths are compared again.
  claim after save(_, _) returned _ { io.is_same_file(file.path(), options.out.path()) called }
  claim if succeeds {
    last io.is_same_file(file.path(), options.out.path()) returned false
  }

  file_guards.keep_saved_plan_from_report(file)
  file_guards.keep_image_from_saved_plan(options.out, file)
  save(file.path(), add => add(to_json(plan)))
  file_guards.keep_image_from_saved_plan(options.out, file)
}

fn save_map(path: Path, picture: Picture) {
  save(path, add => {
    png.write(
      picture.width,
      picture.height,
      picture.colors(),
      add,
      (top, count) => picture.paint(top, count),
    )
  })
}

fn assign(plan: Plan, options: Options) -> Catchments {
  refusals.assign_or_refuse(plan, options.size, options.limit)
}

// These catchments are the plan's own, at the size that was asked for.
spec fn were_assigned(mapped: Catchments, plan: Plan, options: Options) -> Bool {
  any catchments.assign(from, size) returned made {
    identical(from, plan) and size == options.size and identical(made, mapped)
  }
}

// Saves the plan's map, on which the last `new_taps` of its taps are new, and returns its report.
fn draw(plan: Plan, assigned: Catchments, options: Options, new_taps: Size) -> Text {
  // It's the report of this plan and these catchments, for the limit and the sample that were asked
  // for.
  claim if succeeds {
    any report.write(_, _, _, _) returned written { written == result }
  }

  claim before report.write(reported, mapped, limit, sample_size) {
    identical(reported, plan)
      and identical(mapped, assigned)
      and limit == options.limit
      and sample_size == options.check
  }

  // It saves a picture of those catchments too, for the same limit.
  claim if succeeds { save_map returned _ }
  claim before Picture.new(mapped, limit, _) {
    identical(mapped, assigned) and limit == options.limit
  }

  // The report is worked out while the map waits for the disk.
  out = options.out.path()
  (text, _) = tasks.all(
    () => report.write(plan, assigned, options.limit, options.check),
    () => save_map(out, Picture(assigned, options.limit, new_taps)),
  )

  text
}

// Saves a plan's map, and prints its report.
fn publish(plan: Plan, assigned: Catchments, options: Options) {
  // It prints this plan's report, for the options that were given.
  claim if succeeds { print_report returned _ }
  claim before print_report(text) {
    any draw(drawn, mapped, given, _) returned written {
      identical(drawn, plan)
        and identical(mapped, assigned)
        and identical(given, options)
        and written == text
    }
  }

  print_report(draw(plan, assigned, options, 0))
}

// Reads the plan for `map` or `suggest`, and assigns its pixels.
fn load(source: cli.File, options: Options) -> (Plan, Catchments) {
  file_guards.keep_image_from_source(options.out, source)
  plan = read_plan(source)
  assigned = assign(plan, options)

  // This comes last, so that a plan that can't be mapped is refused for that reason.
  file_guards.keep_report_from_source(source)
  (plan, assigned)
}

fn suggest_taps(source: cli.File, request: Suggest, options: Options) {
  // The taps are chosen for the plan that was read, with the limit and the number that were asked
  // for.
  claim before choosing.choose(mapped, plan, limit, most) {
    limit == options.limit
      and most == request.taps
      and were_assigned(mapped, plan, options)
      and any read_plan(_) returned original { identical(plan, original) }
  }

  claim before suggestions.add_taps(plan, choices) {
    (any read_plan(_) returned original { identical(plan, original) })
      and any choosing.choose(_, _, _, _) returned chosen { identical(chosen[..], choices) }
  }

  // One plan with those taps is mapped, listed, reported and saved.
  claim suggestions.add_taps.calls.size <= 1
  claim before draw(plan, _, given, _) {
    identical(given, options)
      and any suggestions.add_taps(_, _) returned made { identical(made, plan) }
  }

  claim before suggestions.write(plan, _, listed) {
    any suggestions.add_taps(_, choices) returned made {
      identical(made, plan) and identical(choices, listed)
    }
  }

  claim before save_plan(_, plan, _) {
    any draw(drawn, _, _, _) returned _ { identical(drawn, plan) }
  }

  claim before print_report(text) {
    (request.save_plan is none or save_plan returned _)
      and any draw(_, _, _, _) returned written { text.ends_with(written) }
  }

  claim if succeeds { print_report returned _ }

  (original, assigned) = load(source, options)
  if request.save_plan is some(file) {
    file_guards.keep_saved_plan_from_all(file, source, options.out)
  }

  choices = choosing.choose(assigned, original, options.limit, request.taps)
  better = suggestions.add_taps(original, choices)
  text = draw(better, assign(better, options), options, choices.size)
  if request.save_plan is some(file) { save_plan(file, better, options) }
  print_report("{suggestions.write(better, assigned.grid, choices)}\n{text}")
}

fn print_report(text: Str) {
  claim if succeeds { io.printed() == text.bytes }

  io.with_stdout(print => print(text)) catch e {
    fail Failure.unwritable("the report is incomplete: {e}")
  }
}

fn run(options: Options) {
  // Nothing is saved until the map's path has been compared with the plan's.
  claim before save_map(path, _) {
    path == options.out.path()
      and if options.command is :sample(request) {
        request.save_plan is none or save_plan returned _
      }
  }

  claim before io.save_or_print(_, _) {
    match options.command {
      :map(file) | :suggest(file, _) =>
        io.is_same_file(file.path(), options.out.path()) returned false
      :sample(request) => if request.save_plan is some(file) {
        io.is_same_file(file.path(), options.out.path()) returned false
      }
    }
  }

  // Nothing is saved until it's been found that the path isn't that of the plan being read.
  claim before io.save_or_print(out, _) {
    if options.command.source() is some(file) {
      out is some(path) and io.is_same_file(file.path(), path) returned false
    }
  }

  // Nothing is printed until it's been found that standard output isn't that plan either, or else
  // that the plan isn't a file which could be spoiled.
  claim never uses Stdout except [print_report, save]
  claim before print_report(_) {
    if options.command.source() is some(file) {
      io.is_same_file(file.path(), stdout_path()) returned false
        or any io.stat(path) returned found {
          path == file.path() and if found is some(source) { source.kind is :char_device }
        }
    }
  }

  // Each map and report comes from its own plan's catchments.
  claim before draw(plan, mapped, _, _) { were_assigned(mapped, plan, options) }

  file_guards.keep_image_from_report(options.out)
  match options.command {
    :map(source) => {
      (plan, assigned) = load(source, options)
      publish(plan, assigned, options)
    }
    :sample(request) => {
      plan = sample.invent(request.seed)
      if request.save_plan is some(file) { save_plan(file, plan, options) }
      publish(plan, assign(plan, options), options)
    }
    :suggest(source, request) => suggest_taps(source, request, options)
  }
}

// Prints the message, with any control characters escaped, and returns the code. It goes to
// standard error, or to standard output if that would spoil the plan, or else nowhere.
fn report_error(exit_code: u8, message: Str, source: cli.File?) -> u8 {
  line: LogLine = "tapmap: {system.unquoted_line(message)}"
  if not would_spoil_source("/dev/stderr", source) { return io.report(exit_code, line) }
  if not would_spoil_source(stdout_path(), source) { Console.print("{line}") }
  exit_code
}

fn main() -> u8 {
  options = cli.read<Options>("tapmap") catch e { return cli.report(e) }
  run(options) catch failure {
    source = options.command.source()
    return match failure {
      :bad_plan(message) => report_error(1, message, source)
      :bad_file(message) => report_error(2, message, source)
      :unwritable(message) => report_error(3, message, source)
    }
  }

  0
}
