// What the tests of the real main share, and its options. They run it on a simulated machine, and
// the rest are in main_map.tests, main_suggest.tests, main_refusals.tests and main_files.tests.
import server/scenarios { CommandResult, read_file_bytes, run_command }

pub const fair = `
  {"name": "Fair", "boundary": [[0, 0], [100, 0], [100, 20], [0, 20]],
  "camps": [{"name": "Oak", "campers": 200, "outline": [[0, 0], [100, 0], [100, 20], [0, 20]]}],
  "taps": [{"name": "West", "at": [5, 15]}, {"name": "East", "at": [45, 15]}]}
  `

// README.md shows this plan's report, and its first two new taps.
pub const meadow: Str = embed "../examples/fair.json"

pub const swapped_corners = `
  {"name": "Field", "boundary": [[0, 0], [180, 0], [0, 200], [180, 200]], "camps": [],
  "taps": [{"name": "South", "at": [90, 30]}, {"name": "North", "at": [90, 170]}]}
  `

pub type Thousandths = Int where -180_000 <= it <= 180_000

// Runs a test's commands on a machine that has these contents in plan.json.
pub fn with_plan(contents: [u8], scene: fn()) {
  scenarios.run(main, autostart: false, files: [("plan.json", contents)], scene)
}

// Runs a command with `-o map.png`, and expects it to print this and save a picture.
pub fn expect_printed(command: Str, expected: Str) {
  expect run_command("{command} -o map.png") == CommandResult { stdout: expected }
  expect has_picture()
}

pub fn has_picture() -> Bool {
  read_file_bytes("map.png") is some(image) and image[1..].starts_with("PNG")
}

pub fn refused(exit_code: u8, message: Str) -> CommandResult {
  CommandResult { exit_code, stderr: "tapmap: {message}\n" }
}

test "options out of range are refused, so the comparison can't be turned off" with scenarios {
  option = each("--check 0", "--size 0", "--size 16385", "--limit 0")
  with_plan(fair, () => {
    expect run_command("map plan.json -o map.png {option}").exit_code == 2
  })
}

test "from 1 to 1,000 taps may be asked for" with scenarios {
  (taps, exit_code) = each(("1", 0), ("1000", 0), ("0", 2), ("1001", 2), ("-1", 2), ("1.5", 2))
  with_plan(fair, () => {
    expect run_command("suggest plan.json -o map.png --size 10 --taps {taps}").exit_code
      == exit_code
  })
}
