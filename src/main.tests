// These tests run the real main on a simulated machine.
import server/scenarios {
  CommandResult, check_all_or_nothing, main_host, read_file, read_file_bytes, run_command,
  write_file,
}
import ./fixtures { pitched_plan, plan_of, rectangle, tangled_plan }
import ./plain
import ./plain_choice
import ./plan { Camp, Outline, Plan, Point, Tap, parse, to_json }

const fair = `
  {"name": "Fair", "boundary": [[0, 0], [100, 0], [100, 20], [0, 20]],
  "camps": [{"name": "Oak", "campers": 200, "outline": [[0, 0], [100, 0], [100, 20], [0, 20]]}],
  "taps": [{"name": "West", "at": [5, 15]}, {"name": "East", "at": [45, 15]}]}
  `

// Runs a test's commands on a machine that has these contents in plan.json.
fn with_plan(contents: [u8], scene: fn()) {
  scenarios.run(main, autostart: false, files: [("plan.json", contents)], scene)
}

// Runs a command with `-o map.png`, and expects it to print this and save a picture.
fn expect_printed(command: Str, expected: Str) {
  expect run_command("{command} -o map.png") == CommandResult { stdout: expected }
  expect has_picture()
}

fn has_picture() -> Bool {
  read_file_bytes("map.png") is some(image) and image[1..].starts_with("PNG")
}

fn refused(exit_code: u8, message: Str) -> CommandResult {
  CommandResult { exit_code, stderr: "tapmap: {message}\n" }
}

test "maps a plan" with scenarios {
  expected = """
    Fair
    50 x 10 pixels of 2 m, which can put a distance off by 2.83 m

    #  Tap         Pixels  Area m²  Campers  Farthest m  Too far m²  Campers too far
    1  West           130      520       52       24.42           0                0
    2  East           370    1,480      148       55.79         524               52
       Whole site     500    2,000      200       55.79         524               52

    26.2% of the ground is more than 30 m from a tap, with 52 of the campers.
    Checked 7 of 500 pixels against an exhaustive search: none missed its nearest tap.

    """
  with_plan(fair, () => expect_printed("map plan.json --size 50 --limit 30 --check 7", expected))
}

// Maps the plan with one piece of it replaced.
fn map_changed(piece: Str, replacement: Str) -> CommandResult {
  write_file("changed.json", fair.replace(piece, replacement))
  run_command("map changed.json -o map.png --size 10")
}

test "a plan that can't be mapped is refused with the reason" with scenarios {
  with_plan(fair, () => {
    expect map_changed("200", "-1")
      == refused(1, `changed.json: "camps[0].campers": must be 0 to 4294967295`)
    expect map_changed(", 20]", ", 0]")
      == refused(1, "the boundary encloses no pixel: check the plan, or raise --size")
    expect map_changed(`"outline": [[0, 0], [100, 0]`, `"outline": [[0, 90], [100, 90]`) == refused(
      1,
      `the camping area "Oak" covers no pixel of the site: check its outline, or raise --size`,
    )
    expect run_command("map x -o map.png") == refused(2, `"x": no such file or folder`)
    expect read_file_bytes("map.png") is none
  })
}

const meadow = `
  {"name": "Meadow Fair", "boundary": [[0, 0], [400, 0], [400, 250], [100, 300], [0, 200]],
  "camps": [{"name": "Oak", "campers": 1200, "outline": [[20, 20], [300, 20], [300, 120], [20, 120]]}],
  "taps": [{"name": "Gate", "at": [80, 90]}, {"name": "Stage", "at": [260, 170]}]}
  `

test "a tap that's mistyped far away is named, and there's no report" with scenarios {
  campers = each("0", "1200")  // Their area covers no pixel now, but that isn't the cause.
  with_plan(meadow.replace("260", "700000").replace("1200", campers), () => {
    expect run_command("map plan.json -o map.png") == refused(
      1,
      `pixels of 350 m are too coarse for a limit of 100 m: raise --size until they're at most a tenth of it, or check tap 2, "Stage", which is outside the boundary`,
    )
    expect read_file_bytes("map.png") is none
  })
}

test "a pixel of exactly a tenth of the limit is mapped" with scenarios {
  expected = """
    Meadow Fair
    40 x 30 pixels of 10 m, which can put a distance off by 14.15 m

    #  Tap         Pixels  Area m²  Campers  Farthest m  Too far m²  Campers too far
    1  Gate           445   44,500      767      210.24      14,900               86
    2  Stage          635   63,500      433      206.16      31,800              201
       Whole site   1,080  108,000    1,200      210.24      46,700              287

    43.3% of the ground is more than 100 m from a tap, with 287 of the campers.
    Checked 1,080 of 1,080 pixels against an exhaustive search: none missed its nearest tap.

    """
  with_plan(meadow, () => expect_printed("map plan.json --size 40", expected))
}

test "a wider pixel is refused by either command" with scenarios {
  (command, pixel, limit) = each(
    ("map plan.json --size 40 --limit 99", "10", 99),
    ("map wider.json --size 40", "10.001", 100),
    ("sample --size 40", "49.668", 100),
  )
  with_plan(meadow, () => {
    write_file("wider.json", meadow.replace("400", "400.001"))
    expect run_command("{command} -o map.png") == refused(
      1,
      "pixels of {pixel} m are too coarse for a limit of {limit} m: raise --size until they're at most a tenth of it",
    )
    expect read_file_bytes("map.png") is none
  })
}

const in_degrees = `
  {"name": "In degrees", "boundary": [[-2.6, 51.14], [-2.57, 51.14], [-2.57, 51.16], [-2.6, 51.16]],
  "camps": [], "taps": [{"name": "Gate", "at": [-2.59, 51.15]}]}
  `

const not_degrees = "the boundary is under 1 m across: points are meters, not degrees"

test "a plan in degrees is refused" with scenarios {
  with_plan(in_degrees, () => {
    expect run_command("map plan.json -o map.png") == refused(1, not_degrees)
    expect read_file_bytes("map.png") is none
  })
}

test "a site of exactly a meter is mapped" with scenarios {
  expected = """
    One meter
    10 x 5 pixels of 0.1 m, which can put a distance off by 0.15 m

    #  Tap         Pixels  Area m²  Campers  Farthest m  Too far m²  Campers too far
    1  Gate            50        1        0        0.73           0                0
       Whole site      50        1        0        0.73           0                0

    No ground is more than 100 m from a tap.
    Checked 50 of 50 pixels against an exhaustive search: none missed its nearest tap.

    """
  var plan = plan_of(rectangle(0.0, 0.0, 1.0, 0.5), [(0.25, 0.25)])
  (plan.name, plan.taps[0].name) = ("One meter", "Gate")
  with_plan(to_json(plan), () => expect_printed("map plan.json --size 10", expected))
}

type Thousandths = Int where -180_000 <= it <= 180_000

test "degrees are the reason just if both spans are under a meter, whatever else is wrong" (
  west: Thousandths,
  south: Thousandths,
  tap: Point?,
) with scenarios {
  with_plan(fair, () => {
    for (across, up) in [(0, 0), (30, 20), (999, 999), (1000, 999), (999, 1000), (0, 1000)] {
      edges = [west, south, west + across, south + up].map(edge => F64(edge) / 1000.0)
      boundary = rectangle(edges[0], edges[1], edges[2], edges[3])
      write_file("plan.json", to_json(plan_of(boundary, [tap else boundary[0]])))
      result = run_command("map plan.json -o map.png --size 10")
      expect (result == refused(1, not_degrees)) == (across < 1000 and up < 1000)
    }
  })
}

test "options out of range are refused, so the comparison can't be turned off" with scenarios {
  option = each("--check 0", "--size 0", "--size 16385", "--limit 0")
  with_plan(fair, () => {
    expect run_command("map plan.json -o map.png {option}").exit_code == 2
  })
}

// Changes one byte of the plan, or cuts it short there.
test "a damaged plan is mapped or refused, and never crashes" (position: u16, new_byte: u8?)
    with scenarios {
  var damaged = copy fair.bytes
  index = Int(position) % damaged.size
  if new_byte is some(byte) { damaged[index] = byte } else { damaged.truncate(index) }
  with_plan(damaged, () => {
    // A plan that the damage makes larger is too coarse for the first, and needs the others.
    for options in ["--size 10", "--size 100", "--size 10 --limit 100000000"] {
      result = run_command("map plan.json -o map.png {options}")
      expect result.exit_code == if result.stdout.contains("exhaustive search") { 0 } else { 1 }
    }
  })
}

test "the sample's saved plan gives the same report as the sample" with scenarios {
  with_plan(fair, () => {
    invented =
      run_command("sample -o map.png --seed 5 --save-plan site.json --size 220 --check 1600")
    expect invented.exit_code == 0 and invented.stdout.starts_with("Sample festival 5\n")
    expect run_command("map site.json -o map.png --size 220 --check 1600") == invented
  })
}

test "the map never overwrites its plan" with scenarios {
  plan = each(fair, meadow)
  with_plan(plan, () => {
    expect run_command("map plan.json -o ./plan.json")
      == refused(2, "the map would overwrite the plan, plan.json")
    expect read_file("plan.json") == plan
    expect run_command("sample --save-plan new -o ./new")
      == refused(2, "the map would overwrite the plan, new")
  })
}

test "a sample that's refused for naming one file twice leaves that file alone" with scenarios {
  with_plan(fair, () => {
    expect run_command("sample --save-plan plan.json -o ./plan.json")
      == refused(2, "the map would overwrite the plan, plan.json")
    expect read_file("plan.json") == fair
  })
}

test "a map that can't be saved is an error" with scenarios {
  with_plan(fair, () => {
    expect run_command("map plan.json -o no/map.png --size 10")
      == refused(3, `"no/map.png": no such file or folder`)
  })
}

test "a map that's denied to the user is an output that can't be written" with scenarios {
  with_plan(fair, () => {
    main_host().edit_disk(disk => { disk.denied = ["map.png"] })
    expect run_command("map plan.json -o map.png --size 10")
      == refused(3, `"map.png": access is denied`)
  })
}

test "whichever file is denied, the exit code says if it was to be read or written" with scenarios {
  (command, denied, exit_code) = each(
    ("map plan.json", "plan.json", 2),
    ("map plan.json", "map.png", 3),
    ("sample", "map.png", 3),
    ("sample --save-plan site.json", "map.png", 3),
    ("sample --save-plan site.json", "site.json", 3),
    ("suggest plan.json --save-plan site.json", "plan.json", 2),
    ("suggest plan.json --save-plan site.json", "map.png", 3),
    ("suggest plan.json --save-plan site.json", "site.json", 3),
  )
  is_there = each(false, true)
  with_plan(fair, () => {
    if is_there { write_file(denied, fair) }
    main_host().edit_disk(disk => { disk.denied = [denied] })
    expect run_command("{command} -o map.png --size 40")
      == refused(u8(exit_code), "\"{denied}\": access is denied")
  })
}

test "whatever fails, the image is the old one or the new one" with scenarios {
  with_plan(fair, () => {
    write_file("map.png", "old")
    check_all_or_nothing("map plan.json -o map.png --size 10")
  })
}

test "new taps skip a name that's in use, and ties go north and then west" with scenarios {
  plan = `
    {"name": "Square", "boundary": [[0, 0], [210, 0], [210, 210], [0, 210]],
    "camps": [],
    "taps": [{"name": "New 2", "at": [105, 105]}]}
    `
  expected = """
    #  New tap  East  North  Campers gained  Gained m²
    2  New 1      95    165               0      4,600
    3  New 3      95     45               0      4,600
    4  New 4     205    105               0      2,800
    5  New 5       5    115               0        200
    6  New 6     195    105               0        200

    Square
    21 x 21 pixels of 10 m, which can put a distance off by 14.15 m

    #  Tap         Pixels  Area m²  Campers  Farthest m  Too far m²  Campers too far
    1  New 2           58    5,800        0       53.86           0                0
    2  New 1          103   10,300        0       98.49           0                0
    3  New 3          111   11,100        0       98.49           0                0
    4  New 4           21    2,100        0      100.00           0                0
    5  New 5           70    7,000        0       90.00           0                0
    6  New 6           78    7,800        0      100.00           0                0
       Whole site     441   44,100        0      100.00           0                0

    No ground is more than 100 m from a tap.
    Checked 441 of 441 pixels against an exhaustive search: none missed its nearest tap.

    """
  with_plan(plan, () => expect_printed("suggest plan.json --size 21", expected))
}

test "campers come before ground, in areas that overlap or cross the boundary" with scenarios {
  plan = `
    {"name": "Hill", "boundary": [[-300, -100], [200, -100], [200, 60], [-300, 60]],
    "camps": [{"name": "Ash", "campers": 901, "outline": [[-400, -100], [-240, -100], [-240, -20], [-400, -20]]},
    {"name": "Elm", "campers": 2500, "outline": [[-280, -60], [-120, -60], [-120, 40], [-280, 40]]},
    {"name": "Crew", "campers": 3, "outline": [[170, 30], [200, 30], [200, 60], [170, 60]]}],
    "taps": [{"name": "Well", "at": [-150, 70]}]}
    `
  expected = """
    #  New tap  East  North  Campers gained  Gained m²
    2  New 1    -220    -39           2,261     17,537
    3  New 2     110      0               3     26,423
    4  New 3     -35    -39               0     18,621

    Hill
    103 x 36 pixels of 4.855 m, which can put a distance off by 6.87 m

    #  Tap         Pixels  Area m²  Campers  Farthest m  Too far m²  Campers too far
    1  Well           368    8,674      559      102.42          24                0
    2  New 1          947   22,322    2,809      124.35       1,061                0
    3  New 2        1,107   26,093        3      130.64       1,838                0
    4  New 3          977   23,029       33      109.11         401                0
       Whole site   3,399   80,118    3,404      130.64       3,324                0

    Only 4,526 of the 12,800 m² of camping area "Ash" are mapped, and all its campers are counted there.
    4.2% of the ground is more than 100 m from a tap, with 0 of the campers.
    Checked 3,399 of 3,399 pixels against an exhaustive search: none missed its nearest tap.

    """
  with_plan(plan, () => expect_printed("suggest plan.json --size 103 --taps 3", expected))
}

test "a lane that has no spot still gets its taps" with scenarios {
  plan = `
    {"name": "Lane", "boundary": [[358000, 139000], [358100, 139000], [358100, 139050], [358500, 139050], [358500, 139055],
    [358100, 139055], [358100, 139100], [358000, 139100]],
    "camps": [],
    "taps": [{"name": "Yard", "at": [358050, 139050]}]}
    `
  expected = """
    #  New tap    East   North  Campers gained  Gained m²
    2  New 1    358092  139078               0        200
    3  New 2    358497  139053               0        525
    4  New 3    358292  139053               0      1,025

    Lane
    100 x 20 pixels of 5 m, which can put a distance off by 7.08 m

    #  Tap         Pixels  Area m²  Campers  Farthest m  Too far m²  Campers too far
    1  Yard           316    7,900        0       70.72           0                0
    2  New 1          102    2,550        0       98.24           0                0
    3  New 2           21      525        0      100.00           0                0
    4  New 3           41    1,025        0      100.00           0                0
       Whole site     480   12,000        0      100.00           0                0

    No ground is more than 100 m from a tap.
    Checked 480 of 480 pixels against an exhaustive search: none missed its nearest tap.

    """
  with_plan(plan, () => expect_printed("suggest plan.json --size 100", expected))
}

test "if no pixel is dry, the usual report follows a line that says so" with scenarios {
  with_plan(fair, () => {
    mapped = run_command("map plan.json -o map.png --size 50 --limit 56")
    expect run_command("suggest plan.json -o same.png --size 50 --limit 56")
      == CommandResult { stdout: "No new tap is needed.\n\n{mapped.stdout}" }
    expect read_file_bytes("same.png") == read_file_bytes("map.png")
  })
}

test "from 1 to 1,000 taps may be asked for" with scenarios {
  (taps, exit_code) = each(("1", 0), ("1000", 0), ("0", 2), ("1001", 2), ("-1", 2), ("1.5", 2))
  with_plan(fair, () => {
    expect run_command("suggest plan.json -o map.png --size 10 --taps {taps}").exit_code
      == exit_code
  })
}

test "suggest refuses what map refuses, in the same way" with scenarios {
  (plan, options) = each(
    (meadow, "-o map.png --size 40 --limit 99"),
    (meadow.replace("260", "700000"), "-o map.png"),
    (in_degrees, "-o map.png"),
    (fair.replace("200", "-1"), "-o map.png"),
    (fair.replace(", 20]", ", 0]"), "-o map.png --size 10"),
    (
      fair.replace(`"outline": [[0, 0], [100, 0]`, `"outline": [[0, 90], [100, 90]`),
      "-o map.png --size 10",
    ),
    (fair, "-o ./plan.json"),
    (fair, "-o no/map.png --size 10"),
  )
  with_plan(plan, () => {
    refusal = run_command("map plan.json {options}")
    expect refusal.exit_code != 0
    expect run_command("suggest plan.json {options}") == refusal
    expect run_command("suggest plan.json {options} --save-plan better.json") == refusal
    expect read_file_bytes("map.png") is none and read_file_bytes("better.json") is none
    expect read_file("plan.json") == plan
  })
}

test "two taps are suggested for the meadow, and its saved plan has the same report"
    with scenarios {
  new_taps = """
    #  New tap  East  North  Campers gained  Gained m²
    3  New 1     250     40             330     14,718
    4  New 2     100    230               0     15,905

    """
  expected = """
    Meadow Fair
    2000 x 1500 pixels of 0.2 m, which can put a distance off by 0.29 m

    #  Tap            Pixels  Area m²  Campers  Farthest m  Too far m²  Campers too far
    1  Gate          661,382   26,455      627      120.27         862                0
    2  Stage         901,711   36,069       73      161.08       9,376                0
    3  New 1         611,136   24,445      500      159.17       5,353                0
    4  New 2         513,521   20,541        0      122.05         756                0
       Whole site  2,687,750  107,510    1,200      161.08      16,347                0

    15.3% of the ground is more than 100 m from a tap, with 0 of the campers.
    Checked 100,000 of 2,687,750 pixels against an exhaustive search: none missed its nearest tap.

    """
  with_plan(meadow, () => {
    expect_printed("suggest plan.json --taps 2 --save-plan better.json", "{new_taps}\n{expected}")
    expect_printed("map better.json", expected)
  })
}

test "the meadow needs no new tap at a limit of 220 m" with scenarios {
  expected = """
    No new tap is needed.

    Meadow Fair
    2000 x 1500 pixels of 0.2 m, which can put a distance off by 0.29 m

    #  Tap            Pixels  Area m²  Campers  Farthest m  Too far m²  Campers too far
    1  Gate        1,084,170   43,367      757      206.82           0                0
    2  Stage       1,603,580   64,143      443      219.95           0                0
       Whole site  2,687,750  107,510    1,200      219.95           0                0

    No ground is more than 220 m from a tap.
    Checked 100,000 of 2,687,750 pixels against an exhaustive search: none missed its nearest tap.

    """
  with_plan(meadow, () => expect_printed("suggest plan.json --limit 220", expected))
}

fn saved_plan() -> Plan {
  parse(read_file("better.json") else panic("the plan was saved"))
}

test "taps at whole meters are saved, mapped at another size, and added to" with scenarios {
  suggested = """
    #  New tap  East  North  Campers gained  Gained m²
    3  New 1     245     45             330     14,328
    4  New 2     108    231               0     15,877
    5  New 3     362    153               0     10,391

    Meadow Fair
    899 x 675 pixels of 0.445 m, which can put a distance off by 0.63 m

    #  Tap          Pixels  Area m²  Campers  Farthest m  Too far m²  Campers too far
    1  Gate        133,211   26,379      614      120.11         947                0
    2  Stage       108,508   21,488       59      118.83         963                0
    3  New 1       102,265   20,251      527      156.01       1,594                0
    4  New 2       104,962   20,785        0      119.43         791                0
    5  New 3        93,924   18,599        0      157.26       2,081                0
       Whole site  542,870  107,502    1,200      157.26       6,376                0

    6.0% of the ground is more than 100 m from a tap, with 0 of the campers.
    Checked 100,000 of 542,870 pixels against an exhaustive search: none missed its nearest tap.

    """
  mapped = """
    Meadow Fair
    2000 x 1500 pixels of 0.2 m, which can put a distance off by 0.29 m

    #  Tap            Pixels  Area m²  Campers  Farthest m  Too far m²  Campers too far
    1  Gate          660,199   26,408      614      120.27         952                0
    2  Stage         536,836   21,474       58      118.96         952                0
    3  New 1         506,549   20,262      528      156.17       1,595                0
    4  New 2         520,031   20,801        0      119.78         797                0
    5  New 3         464,135   18,565        0      157.41       2,069                0
       Whole site  2,687,750  107,510    1,200      157.41       6,365                0

    6.0% of the ground is more than 100 m from a tap, with 0 of the campers.
    Checked 100,000 of 2,687,750 pixels against an exhaustive search: none missed its nearest tap.

    """
  added = """
    #  New tap  East  North  Campers gained  Gained m²
    6  New 4     392      6               0      3,171
    7  New 5     294    261               0      1,649

    Meadow Fair
    899 x 675 pixels of 0.445 m, which can put a distance off by 0.63 m

    #  Tap          Pixels  Area m²  Campers  Farthest m  Too far m²  Campers too far
    1  Gate        133,211   26,379      614      120.11         947                0
    2  Stage        78,144   15,475       59      100.17           0                0
    3  New 1        87,600   17,347      527      110.39          97                0
    4  New 2       102,809   20,359        0      119.43         482                0
    5  New 3        67,054   13,278        0      104.13          20                0
    6  New 4        30,451    6,030        0       88.44           0                0
    7  New 5        43,601    8,634        0      103.35          11                0
       Whole site  542,870  107,502    1,200      120.11       1,557                0

    1.5% of the ground is more than 100 m from a tap, with 0 of the campers.
    Checked 100,000 of 542,870 pixels against an exhaustive search: none missed its nearest tap.

    """
  with_plan(meadow, () => {
    expect_printed("suggest plan.json --size 900 --taps 3 --save-plan better.json", suggested)
    expect_printed("map better.json", mapped)
    expect_printed("suggest better.json --size 900 --taps 2", added)
  })
}

test "exactly half a meter goes west and north" with scenarios {
  plan = `
    {"name": "Halves", "boundary": [[-300, -200], [100, -200], [100, 100], [-300, 100]],
    "camps": [{"name": "Low", "campers": 800, "outline": [[-280, -190], [-120, -190], [-120, -90], [-280, -90]]}],
    "taps": [{"name": "Gate", "at": [40, 60]}]}
    `
  expected = """
    #  New tap  East  North  Campers gained  Gained m²
    2  New 1    -198   -132             800     28,100
    3  New 2      -8   -112               0     29,000
    4  New 3    -158     18               0     26,175

    Halves
    80 x 60 pixels of 5 m, which can put a distance off by 7.08 m

    #  Tap         Pixels  Area m²  Campers  Farthest m  Too far m²  Campers too far
    1  Gate           821   20,525        0      118.54       1,400                0
    2  New 1        1,184   29,600      800      145.00       3,600                0
    3  New 2        1,347   33,675        0      135.10       3,900                0
    4  New 3        1,448   36,200        0      161.25       8,025                0
       Whole site   4,800  120,000      800      161.25      16,925                0

    14.2% of the ground is more than 100 m from a tap, with 0 of the campers.
    Checked 4,800 of 4,800 pixels against an exhaustive search: none missed its nearest tap.

    """
  with_plan(plan, () => expect_printed("suggest plan.json --size 80 --taps 3", expected))
}

test "a plan's own tap isn't rounded, even if it's named as a new one" with scenarios {
  plan = `
    {"name": "Orchard", "boundary": [[358000.4, 139000.3], [358130.9, 139004.8], [358126.2, 139090.6], [358003.1, 139084.2]],
    "camps": [{"name": "Pear", "campers": 950, "outline": [[358040.5, 139010.5], [358120.5, 139010.5], [358120.5, 139070.5], [358040.5, 139070.5]]}],
    "taps": [{"name": "New 1", "at": [358020.449, 139030.551]}]}
    `
  suggested = """
    #  New tap    East   North  Campers gained  Gained m²
    2  New 2    358089  139040             559      2,826
    3  New 3    358056  139040             206      1,097
    4  New 4    358109  139040              87        875
    5  New 5    358071  139070              23      1,074

    Orchard
    400 x 277 pixels of 0.327 m, which can put a distance off by 0.47 m

    #  Tap          Pixels  Area m²  Campers  Farthest m  Too far m²  Campers too far
    1  New 1        26,619    2,846        7       56.17         754                0
    2  New 2        13,744    1,470      253       40.58         212                5
    3  New 3        18,326    1,960      297       42.21         313                5
    4  New 4        21,650    2,315      252       53.16         634                6
    5  New 5        20,340    2,175      141       54.04         507                1
       Whole site  100,679   10,766      950       56.17       2,420               17

    22.5% of the ground is more than 30 m from a tap, with 17 of the campers.
    Checked 100,000 of 100,679 pixels against an exhaustive search: none missed its nearest tap.

    """
  mapped = """
    Orchard
    1978 x 1369 pixels of 0.066 m, which can put a distance off by 0.10 m

    #  Tap            Pixels  Area m²  Campers  Farthest m  Too far m²  Campers too far
    1  New 1         651,670    2,839        7       56.32         751                0
    2  New 2         335,516    1,461      252       40.63         211                5
    3  New 3         450,449    1,962      297       42.71         314                5
    4  New 4         532,698    2,320      254       53.39         632                5
    5  New 5         500,854    2,182      140       54.38         508                1
       Whole site  2,471,187   10,764      950       56.32       2,416               16

    22.5% of the ground is more than 30 m from a tap, with 16 of the campers.
    Checked 100,000 of 2,471,187 pixels against an exhaustive search: none missed its nearest tap.

    """
  with_plan(plan, () => {
    expect_printed(
      "suggest plan.json --size 400 --limit 30 --taps 4 --save-plan better.json",
      suggested,
    )
    expect_printed("map better.json --limit 30", mapped)
    expect saved_plan().taps[0] == Tap { name: "New 1", at: (358_020.449, 139_030.551) }
  })
}

type SmallLimit = Int where 30 <= it <= 150

test "a saved plan has all that the plan had, and map gives it the report that was printed" (
  seed: u32,
  name: Text,
  limit: SmallLimit,
) with scenarios {
  var plan = pitched_plan(seed, 2, 255)
  (plan.name, plan.taps[0].name, plan.taps[0].at) = (name, name, (1.0 / 3.0, 0.0004))
  options = "-o map.png --size 40 --limit {limit} --check 9"
  with_plan(to_json(plan), () => {
    suggested = run_command("suggest plan.json {options} --taps 3 --save-plan better.json")
    mapped = run_command("map better.json {options}")
    expect suggested.exit_code == 0 and suggested.stdout.cut_text("\n\n").1 == mapped.stdout
    expect read_file("plan.json") == to_json(plan)

    saved = saved_plan()
    expect Plan { ..saved, taps: saved.taps.first_items(plan.taps.size) } == plan
  })
}

type ShortLimit = Int where 2 <= it <= 3

// These sites are a few meters across and full of thin corners, so rounding often goes wrong.
test "however a site lies, each tap is saved where it's listed, is on the site and gains a pixel" (
  seed: u32,
  west: Thousandths,
  south: Thousandths,
  limit: ShortLimit,
) with scenarios {
  tangled = tangled_plan(seed)
  (left, bottom) = (F64(west) / 1000.0, F64(south) / 1000.0)
  boundary: Outline = tangled.boundary.map(((x, y)) => (left + x / 16.0, bottom + y / 16.0))
  plan = plan_of(boundary, [boundary[0]])
  before = catchments.assign(plan, 40)
  with_plan(to_json(plan), () => {
    options = "-o map.png --size 40 --limit {limit} --save-plan better.json"
    printed = run_command("suggest plan.json {options}").stdout.lines()
    saved = saved_plan()
    after = catchments.assign(saved, 40)
    expect after.grid == before.grid and saved.taps[0] == plan.taps[0]

    var dry = plain_choice.dry_pixels(before, limit, before.taps).size
    for i in 1..saved.taps.size {
      cells = printed[i].words().list()
      expect cells[3].to_float() == saved.taps[i].at.0 and cells[4].to_float() == saved.taps[i].at.1
      expect plain.holds(after.site, after.taps[i].x, after.taps[i].y)

      still_dry = plain_choice.dry_pixels(after, limit, after.taps[..i + 1]).size
      expect still_dry < dry
      expect cells[6] == "{after.grid.square_meters(dry - still_dry)}"
      dry = still_dry
    }

    expect dry == 0
  })
}

test "a plan with new taps never replaces the plan being read, or the image" with scenarios {
  (files, message) = each(
    (
      "-o map.png --save-plan ./plan.json",
      "the saved plan would overwrite the plan being read, plan.json",
    ),
    ("-o map.png --save-plan ./map.png", "the map would overwrite the plan, ./map.png"),
    ("-o new --save-plan ./new", "the map would overwrite the plan, ./new"),
  )
  with_plan(fair, () => {
    write_file("map.png", "old")
    expect run_command("suggest plan.json --size 10 {files}") == refused(2, message)
    expect read_file("plan.json") == fair and read_file("map.png") == "old"
    expect read_file_bytes("new") is none
  })
}

test "a plan with new taps that can't be saved is an error, with an image but no report"
    with scenarios {
  (plan, size) = each((fair, 10), (meadow, 40))
  with_plan(plan, () => {
    expect run_command("suggest plan.json -o map.png --size {size} --save-plan missing/better.json")
      == refused(3, `"missing/better.json": no such file or folder`)
    expect has_picture()
  })
}

const swapped_corners = `
  {"name": "Field", "boundary": [[0, 0], [180, 0], [0, 200], [180, 200]], "camps": [],
  "taps": [{"name": "South", "at": [90, 30]}, {"name": "North", "at": [90, 170]}]}
  `

test "a boundary that crosses itself is mapped, and pointed out" with scenarios {
  expected = """
    Field
    1800 x 2000 pixels of 0.1 m, which can put a distance off by 0.15 m

    #  Tap            Pixels  Area m²  Campers  Farthest m  Too far m²  Campers too far
    1  South         900,000    9,000        0       94.84           0                0
    2  North         900,000    9,000        0       94.87           0                0
       Whole site  1,800,000   18,000        0       94.87           0                0

    The boundary crosses itself where edge 2-3 meets edge 4-1: check its corners.
    No ground is more than 100 m from a tap.
    Checked 100,000 of 1,800,000 pixels against an exhaustive search: none missed its nearest tap.

    """
  with_plan(swapped_corners, () => expect_printed("map plan.json", expected))
}

test "suggest points out a boundary that crosses itself too" with scenarios {
  expected = """
    No new tap is needed.

    Field
    180 x 200 pixels of 1 m, which can put a distance off by 1.42 m

    #  Tap         Pixels  Area m²  Campers  Farthest m  Too far m²  Campers too far
    1  South        9,000    9,000        0       94.56           0                0
    2  North        9,000    9,000        0       94.87           0                0
       Whole site  18,000   18,000        0       94.87           0                0

    The boundary crosses itself where edge 2-3 meets edge 4-1: check its corners.
    No ground is more than 100 m from a tap.
    Checked 18,000 of 18,000 pixels against an exhaustive search: none missed its nearest tap.

    """
  with_plan(swapped_corners, () => expect_printed("suggest plan.json --size 200", expected))
}

test "campers in small groups count toward a new tap" with scenarios {
  var plan = plan_of(rectangle(0.0, 0.0, 400.0, 400.0), [(100.0, 100.0)])
  (plan.name, plan.taps[0].name) = ("Strips", "Gate")
  plan.camps = List.filled_by(20, i => {
    west = F64(300 + 4 * i)
    Camp { name: "Row {i + 1}", campers: 1, outline: rectangle(west, 0.0, west + 3.0, 400.0) }
  })

  expected = """
    #  New tap  East  North  Campers gained  Gained m²
    2  New 1     320    300              10     29,722
    3  New 2     320    100              10     29,720
    4  New 3     110    300               0     31,417
    5  New 4     210    150               0     11,929

    Strips
    400 x 400 pixels of 1 m, which can put a distance off by 1.42 m

    #  Tap          Pixels  Area m²  Campers  Farthest m  Too far m²  Campers too far
    1  Gate         33,526   33,526        0      147.99       6,525                0
    2  New 1        34,383   34,383       10      144.28       5,008                1
    3  New 2        29,014   29,014       10      147.25       3,709                0
    4  New 3        40,172   40,172        0      148.67       9,321                0
    5  New 4        22,905   22,905        0      146.00       1,233                0
       Whole site  160,000  160,000       20      148.67      25,796                1

    16.2% of the ground is more than 100 m from a tap, with 1 of the campers.
    Checked 100,000 of 160,000 pixels against an exhaustive search: none missed its nearest tap.

    """
  with_plan(to_json(plan), () => expect_printed("suggest plan.json --size 400 --taps 4", expected))
}

test "a new tap isn't put beyond the boundary's line" with scenarios {
  plan = `
    {"name": "Wedge", "boundary": [[0, 0], [480, 0], [10, 110]], "camps": [],
    "taps": [{"name": "Gate", "at": [100, 20]}]}
    `
  expected = """
    #  New tap  East  North  Campers gained  Gained m²
    2  New 1     295     31               0      8,340
    3  New 2      99     61               0        891
    4  New 3     472      1               0        885
    5  New 4     197     41               0         12
    6  New 5      10     90               0         10

    Wedge
    2000 x 459 pixels of 0.24 m, which can put a distance off by 0.34 m

    #  Tap          Pixels  Area m²  Campers  Farthest m  Too far m²  Campers too far
    1  Gate         85,693    4,936        0       89.79           0                0
    2  New 1        92,675    5,338        0       91.03           0                0
    3  New 2        81,472    4,693        0       60.26           0                0
    4  New 3        19,086    1,099        0       90.97           0                0
    5  New 4       108,864    6,271        0       61.01           0                0
    6  New 5        69,877    4,025        0       90.30           0                0
       Whole site  457,667   26,362        0       91.03           0                0

    No ground is more than 100 m from a tap.
    Checked 100,000 of 457,667 pixels against an exhaustive search: none missed its nearest tap.

    """
  with_plan(plan, () => expect_printed("suggest plan.json", expected))
}

test "a tap that's mistyped beyond the limit from the site is pointed out" with scenarios {
  expected = """
    Meadow Fair
    2000 x 231 pixels of 1.3 m, which can put a distance off by 1.84 m

    #  Tap         Pixels  Area m²  Campers  Farthest m  Too far m²  Campers too far
    1  Gate        63,776  107,781    1,200      357.55      78,576              543
    2  Stage            0        0        0           -           0                0
       Whole site  63,776  107,781    1,200      357.55      78,576              543

    Tap 2, "Stage", is more than 100 m from the site: check its position.
    73.0% of the ground is more than 100 m from a tap, with 543 of the campers.
    Checked 63,776 of 63,776 pixels against an exhaustive search: none missed its nearest tap.

    """
  with_plan(meadow.replace("260", "2600"), () => expect_printed("map plan.json", expected))
}

test "a tap whose pixel is exactly the limit from the site isn't pointed out" with scenarios {
  plan = `
    {"name": "Reach", "boundary": [[0, 0], [200, 0], [200, 100], [0, 100]], "camps": [],
    "taps": [{"name": "Edge", "at": [297, 52]}, {"name": "Past", "at": [302, 32]}, {"name": "Corner", "at": [257, 182]},
    {"name": "Beyond", "at": [-62, 182]}, {"name": "Far", "at": [-98, 12]}]}
    `
  expected = """
    Reach
    80 x 37 pixels of 5 m, which can put a distance off by 7.08 m

    #  Tap         Pixels  Area m²  Campers  Farthest m  Too far m²  Campers too far
    1  Edge           154    3,850        0      200.07       3,825                0
    2  Past           140    3,500        0      196.60       3,475                0
    3  Corner         107    2,675        0      193.01       2,650                0
    4  Beyond         138    3,450        0      200.00       3,450                0
    5  Far            261    6,525        0      199.07       6,500                0
       Whole site     800   20,000        0      200.07      19,900                0

    Tap 4, "Beyond", is more than 100 m from the site: check its position.
    99.5% of the ground is more than 100 m from a tap, with 0 of the campers.
    Checked 800 of 800 pixels against an exhaustive search: none missed its nearest tap.

    """
  with_plan(plan, () => expect_printed("map plan.json --size 80", expected))
}

test "crossed outlines and then distant taps come before the other lines" with scenarios {
  plan = `
    {"name": "Pond", "boundary": [[0, 0], [200, 0], [200, 100], [0, 100], [0, 50], [80, 50], [80, 70], [120, 70],
    [120, 30], [80, 30], [80, 50], [0, 50], [0, 0]],
    "camps": [{"name": "Touch", "campers": 40, "outline": [[130, 10], [190, 10], [190, 60], [160, 10], [130, 60]]},
    {"name": "Over", "campers": 100, "outline": [[180, 60], [300, 60], [300, 100], [180, 100]]},
    {"name": "Elm", "campers": 300, "outline": [[10, 60], [10, 90], [70, 60], [70, 92]]}],
    "taps": [{"name": "Gate", "at": [31, 21]}, {"name": "Twin", "at": [31.5, 21]}, {"name": "Lost", "at": [400, 50]}]}
    `
  expected = """
    Pond
    100 x 25 pixels of 4 m, which can put a distance off by 5.66 m

    #  Tap         Pixels  Area m²  Campers  Farthest m  Too far m²  Campers too far
    1  Gate         1,150   18,400      440      184.40       7,904              140
    2  Twin             0        0        0           -           0                0
    3  Lost             0        0        0           -           0                0
       Whole site   1,150   18,400      440      184.40       7,904              140

    Camping area "Elm" crosses itself where edge 2-3 meets edge 4-1: check its corners.
    Tap 3, "Lost", is more than 100 m from the site: check its position.
    Tap 2 is on the same pixel as tap 1, whose row counts for both.
    Only 800 of the 4,800 m² of camping area "Over" are mapped, and all its campers are counted there.
    43.0% of the ground is more than 100 m from a tap, with 140 of the campers.
    Checked 1,150 of 1,150 pixels against an exhaustive search: none missed its nearest tap.

    """
  with_plan(plan, () => expect_printed("map plan.json --size 100", expected))
}

test "a miss of the flood is reported" with scenarios {
  plan = `
    {"name": "Paddock", "boundary": [[0, 0], [160, 0], [160, 80], [0, 80]],
    "camps": [{"name": "Oak", "campers": 640, "outline": [[0, 0], [80, 0], [80, 40], [0, 40]]}],
    "taps": [{"name": "Gate", "at": [102, 33]}, {"name": "Bar", "at": [132, 78]}, {"name": "Barn", "at": [62, 73]},
    {"name": "Stage", "at": [102, 68]}]}
    `
  expected = """
    Paddock
    32 x 16 pixels of 5 m, which can put a distance off by 7.08 m

    #  Tap         Pixels  Area m²  Campers  Farthest m  Too far m²  Campers too far
    1  Gate           183    4,575      190       62.65         500               30
    2  Bar             65    1,625        0       51.48          25                0
    3  Barn           219    5,475      450       92.20       2,375              350
    4  Stage           45    1,125        0       25.00           0                0
       Whole site     512   12,800      640       92.20       2,900              380

    22.7% of the ground is more than 50 m from a tap, with 380 of the campers.
    Checked 512 of 512 pixels against an exhaustive search: 6 missed the nearest tap, by at most 8.94 m.

    """
  with_plan(plan, () => expect_printed("map plan.json --size 32 --limit 50", expected))
}

test "ties go north and then west, and areas may overlap or be empty and off the site"
    with scenarios {
  plan = `
    {"name": "Ties", "boundary": [[0, 0], [210, 0], [210, 210], [0, 210]],
    "camps": [{"name": "Oak", "campers": 441, "outline": [[0, 0], [210, 0], [210, 210], [0, 210]]},
    {"name": "Oak", "campers": 100, "outline": [[0, 110], [100, 110], [100, 210], [0, 210]]},
    {"name": "Spare", "campers": 0, "outline": [[500, 0], [600, 0], [600, 100], [500, 100]]}],
    "taps": [{"name": "South-east", "at": [155, 55]}, {"name": "South-west", "at": [55, 55]},
    {"name": "North-east", "at": [155, 155]}, {"name": "North-west", "at": [55, 155]}]}
    `
  expected = """
    Ties
    21 x 21 pixels of 10 m, which can put a distance off by 14.15 m

    #  Tap         Pixels  Area m²  Campers  Farthest m  Too far m²  Campers too far
    1  South-east     100   10,000      100       70.72           0                0
    2  South-west     110   11,000      110       70.72           0                0
    3  North-east     110   11,000      110       70.72           0                0
    4  North-west     121   12,100      221       70.72           0                0
       Whole site     441   44,100      541       70.72           0                0

    No ground is more than 100 m from a tap.
    Checked 7 of 441 pixels against an exhaustive search: none missed its nearest tap.

    """
  with_plan(plan, () => expect_printed("map plan.json --size 21 --check 7", expected))
}

test "taps in a lane that has no whole meter are listed to the millimeter" with scenarios {
  plan = `
    {"name": "Towpath", "boundary": [[0, 0], [20, 0], [20, 10.2], [80, 10.2], [80, 10.8], [20, 10.8], [20, 20], [0, 20]],
    "camps": [], "taps": [{"name": "Yard", "at": [10, 10]}]}
    `
  expected = """
    #  New tap    East   North  Campers gained  Gained m²
    2  New 1        18      14               0          3
    3  New 2    79.800  10.600               0          8
    4  New 3        49  10.600               0          9

    Towpath
    200 x 50 pixels of 0.4 m, which can put a distance off by 0.57 m

    #  Tap         Pixels  Area m²  Campers  Farthest m  Too far m²  Campers too far
    1  Yard         1,875      300        0       14.15           0                0
    2  New 1          659      106        0       15.54           0                0
    3  New 2           39        6        0       15.20           0                0
    4  New 3           77       12        0       15.20           0                0
       Whole site   2,650      424        0       15.54           0                0

    No ground is more than 20 m from a tap.
    Checked 2,650 of 2,650 pixels against an exhaustive search: none missed its nearest tap.

    """
  with_plan(plan, () => expect_printed("suggest plan.json --size 200 --limit 20", expected))
}

test "an area that's off the site is refused even for one camper" with scenarios {
  var plan = parse(meadow)
  plan.camps.push(Camp {
    name: "Overflow",
    campers: 1,
    outline: rectangle(500.0, 0.0, 600.0, 100.0),
  })

  with_plan(to_json(plan), () => {
    expect run_command("map plan.json -o map.png") == refused(
      1,
      `the camping area "Overflow" covers no pixel of the site: check its outline, or raise --size`,
    )
    expect read_file_bytes("map.png") is none
  })
}

test "a sample's plan is saved even if its pixels are then refused" with scenarios {
  with_plan(fair, () => {
    refusal = run_command("sample -o map.png --size 40 --save-plan sample.json")
    expect refusal.exit_code == 1 and refusal.stdout == "" and refusal.stderr.contains("coarse")
    expect read_file("sample.json") == to_json(sample.invent(1))
    expect run_command("map sample.json -o map.png --size 40") == refusal
    expect read_file_bytes("map.png") is none
  })
}
