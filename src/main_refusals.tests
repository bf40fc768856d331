// The plans that are refused, and the reasons that are given.
import server/scenarios { CommandResult, read_file, read_file_bytes, run_command, write_file }
import ./fixtures { plan_of, rectangle }
import ./main { Thousandths, fair, meadow, refused, with_plan }
import ./plan { Camp, Point, parse, to_json }

const in_degrees = `
  {"name": "In degrees", "boundary": [[-2.6, 51.14], [-2.57, 51.14], [-2.57, 51.16], [-2.6, 51.16]],
  "camps": [], "taps": [{"name": "Gate", "at": [-2.59, 51.15]}]}
  `

const not_degrees = "the boundary is under 1 m across: points are meters, not degrees"

// Maps the plan with one piece of it replaced.
fn map_changed(piece: Str, replacement: Str) -> CommandResult {
  write_file("changed.json", fair.replace(piece, replacement))
  run_command("map changed.json -o map.png --size 10")
}

test "a plan that can't be mapped is refused with the reason" with scenarios {
  with_plan(fair, () => {
    expect map_changed("200", "-1")
      == refused(1, `changed.json: "camps[0].campers": must be 0 to 4294967295`)
    expect map_changed(", 20]", ", 0]")
      == refused(1, "the boundary encloses no pixel: check the plan, or raise --size")
    expect map_changed(`"outline": [[0, 0], [100, 0]`, `"outline": [[0, 90], [100, 90]`) == refused(
      1,
      `the camping area "Oak" covers no pixel of the site: check its outline, or raise --size`,
    )
    expect run_command("map x -o map.png") == refused(2, `"x": no such file or folder`)
    expect read_file_bytes("map.png") is none
  })
}

test "an area that's off the site is refused even for one camper" with scenarios {
  var plan = parse(meadow)
  plan.camps.push(Camp {
    name: "Overflow",
    campers: 1,
    outline: rectangle(500.0, 0.0, 600.0, 100.0),
  })

  with_plan(to_json(plan), () => {
    expect run_command("map plan.json -o map.png") == refused(
      1,
      `the camping area "Overflow" covers no pixel of the site: check its outline, or raise --size`,
    )
    expect read_file_bytes("map.png") is none
  })
}

test "a wider pixel is refused by either command" with scenarios {
  (command, pixel, limit) = each(
    ("map plan.json --size 40 --limit 99", "10", 99),
    ("map wider.json --size 40", "10.001", 100),
    ("sample --size 40", "49.668", 100),
  )
  with_plan(meadow, () => {
    write_file("wider.json", meadow.replace("400", "400.001"))
    expect run_command("{command} -o map.png") == refused(
      1,
      "pixels of {pixel} m are too coarse for a limit of {limit} m: raise --size until they're at most a tenth of it",
    )
    expect read_file_bytes("map.png") is none
  })
}

test "a tap that's mistyped far away is named, and there's no report" with scenarios {
  campers = each("0", "1200")  // Their area covers no pixel now, but that isn't the cause.
  with_plan(meadow.replace("260", "700000").replace("1200", campers), () => {
    expect run_command("map plan.json -o map.png") == refused(
      1,
      `pixels of 350 m are too coarse for a limit of 100 m: raise --size until they're at most a tenth of it, or check tap 2, "Stage", which is outside the boundary`,
    )
    expect read_file_bytes("map.png") is none
  })
}

test "a plan in degrees is refused" with scenarios {
  with_plan(in_degrees, () => {
    expect run_command("map plan.json -o map.png") == refused(1, not_degrees)
    expect read_file_bytes("map.png") is none
  })
}

test "degrees are the reason just if both spans are under a meter, whatever else is wrong" (
  west: Thousandths,
  south: Thousandths,
  tap: Point?,
) with scenarios {
  with_plan(fair, () => {
    for (across, up) in [(0, 0), (30, 20), (999, 999), (1000, 999), (999, 1000), (0, 1000)] {
      edges = [west, south, west + across, south + up].map(edge => F64(edge) / 1000.0)
      boundary = rectangle(edges[0], edges[1], edges[2], edges[3])
      write_file("plan.json", to_json(plan_of(boundary, [tap else boundary[0]])))
      result = run_command("map plan.json -o map.png --size 10")
      expect (result == refused(1, not_degrees)) == (across < 1000 and up < 1000)
    }
  })
}

// Changes one byte of the plan, or cuts it short there.
test "a damaged plan is mapped or refused, and never crashes" (position: u16, new_byte: u8?)
    with scenarios {
  var damaged = copy fair.bytes
  index = Int(position) % damaged.size
  if new_byte is some(byte) { damaged[index] = byte } else { damaged.truncate(index) }
  with_plan(damaged, () => {
    // A plan that the damage makes larger is too coarse for the first, and needs the others.
    for options in ["--size 10", "--size 100", "--size 10 --limit 100000000"] {
      result = run_command("map plan.json -o map.png {options}")
      expect result.exit_code == if result.stdout.contains("exhaustive search") { 0 } else { 1 }
    }
  })
}

test "suggest refuses what map refuses, in the same way" with scenarios {
  (plan, options) = each(
    (meadow, "-o map.png --size 40 --limit 99"),
    (meadow.replace("260", "700000"), "-o map.png"),
    (in_degrees, "-o map.png"),
    (fair.replace("200", "-1"), "-o map.png"),
    (fair.replace(", 20]", ", 0]"), "-o map.png --size 10"),
    (
      fair.replace(`"outline": [[0, 0], [100, 0]`, `"outline": [[0, 90], [100, 90]`),
      "-o map.png --size 10",
    ),
    (fair, "-o ./plan.json"),
    (fair, "-o no/map.png --size 10"),
  )
  with_plan(plan, () => {
    refusal = run_command("map plan.json {options}")
    expect refusal.exit_code != 0
    expect run_command("suggest plan.json {options}") == refusal
    expect run_command("suggest plan.json {options} --save-plan better.json") == refusal
    expect read_file_bytes("map.png") is none and read_file_bytes("better.json") is none
    expect read_file("plan.json") == plan
  })
}
