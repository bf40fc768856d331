// What `suggest` prints, and the plans that it saves.
import server/scenarios { CommandResult, read_file, read_file_bytes, run_command }
import ./catchments
import ./fixtures { pitched_plan, plan_of, rectangle, tangled_plan }
import ./main { Thousandths, expect_printed, fair, meadow, swapped_corners, with_plan }
import ./plain
import ./plain_choice
import ./plan { Camp, Outline, Plan, Tap, parse, to_json }

type SmallLimit = Int where 30 <= it <= 150
type ShortLimit = Int where 2 <= it <= 3

fn saved_plan() -> Plan {
  parse(read_file("better.json") else panic("the plan was saved"))
}

// Which pixels are chosen

test "new taps skip a name that's in use, and ties go north and then west" with scenarios {
  plan = `
    {"name": "Square", "boundary": [[0, 0], [210, 0], [210, 210], [0, 210]],
    "camps": [],
    "taps": [{"name": "New 2", "at": [105, 105]}]}
    `
  expected = """
    #  New tap  East  North  Campers gained  Gained m²
    2  New 1      95    165               0      4,600
    3  New 3      95     45               0      4,600
    4  New 4     205    105               0      2,800
    5  New 5       5    115               0        200
    6  New 6     195    105               0        200

    Square
    21 x 21 pixels of 10 m, which can put a distance off by 14.15 m

    #  Tap         Pixels  Area m²  Campers  Farthest m  Too far m²  Campers too far
    1  New 2           58    5,800        0       53.86           0                0
    2  New 1          103   10,300        0       98.49           0                0
    3  New 3          111   11,100        0       98.49           0                0
    4  New 4           21    2,100        0      100.00           0                0
    5  New 5           70    7,000        0       90.00           0                0
    6  New 6           78    7,800        0      100.00           0                0
       Whole site     441   44,100        0      100.00           0                0

    No ground is more than 100 m from a tap.
    Checked 441 of 441 pixels against an exhaustive search: none missed its nearest tap.

    """
  with_plan(plan, () => expect_printed("suggest plan.json --size 21", expected))
}

test "campers come before ground, in areas that overlap or cross the boundary" with scenarios {
  plan = `
    {"name": "Hill", "boundary": [[-300, -100], [200, -100], [200, 60], [-300, 60]],
    "camps": [{"name": "Ash", "campers": 901, "outline": [[-400, -100], [-240, -100], [-240, -20], [-400, -20]]},
    {"name": "Elm", "campers": 2500, "outline": [[-280, -60], [-120, -60], [-120, 40], [-280, 40]]},
    {"name": "Crew", "campers": 3, "outline": [[170, 30], [200, 30], [200, 60], [170, 60]]}],
    "taps": [{"name": "Well", "at": [-150, 70]}]}
    `
  expected = """
    #  New tap  East  North  Campers gained  Gained m²
    2  New 1    -220    -39           2,261     17,537
    3  New 2     110      0               3     26,423
    4  New 3     -35    -39               0     18,621

    Hill
    103 x 36 pixels of 4.855 m, which can put a distance off by 6.87 m

    #  Tap         Pixels  Area m²  Campers  Farthest m  Too far m²  Campers too far
    1  Well           368    8,674      559      102.42          24                0
    2  New 1          947   22,322    2,809      124.35       1,061                0
    3  New 2        1,107   26,093        3      130.64       1,838                0
    4  New 3          977   23,029       33      109.11         401                0
       Whole site   3,399   80,118    3,404      130.64       3,324                0

    Only 4,526 of the 12,800 m² of camping area "Ash" are mapped, and all its campers are counted there.
    4.2% of the ground is more than 100 m from a tap, with 0 of the campers.
    Checked 3,399 of 3,399 pixels against an exhaustive search: none missed its nearest tap.

    """
  with_plan(plan, () => expect_printed("suggest plan.json --size 103 --taps 3", expected))
}

test "campers in small groups count toward a new tap" with scenarios {
  var plan = plan_of(rectangle(0.0, 0.0, 400.0, 400.0), [(100.0, 100.0)])
  (plan.name, plan.taps[0].name) = ("Strips", "Gate")
  plan.camps = List.filled_by(20, i => {
    west = F64(300 + 4 * i)
    Camp { name: "Row {i + 1}", campers: 1, outline: rectangle(west, 0.0, west + 3.0, 400.0) }
  })

  expected = """
    #  New tap  East  North  Campers gained  Gained m²
    2  New 1     320    300              10     29,722
    3  New 2     320    100              10     29,720
    4  New 3     110    300               0     31,417
    5  New 4     210    150               0     11,929

    Strips
    400 x 400 pixels of 1 m, which can put a distance off by 1.42 m

    #  Tap          Pixels  Area m²  Campers  Farthest m  Too far m²  Campers too far
    1  Gate         33,526   33,526        0      147.99       6,525                0
    2  New 1        34,383   34,383       10      144.28       5,008                1
    3  New 2        29,014   29,014       10      147.25       3,709                0
    4  New 3        40,172   40,172        0      148.67       9,321                0
    5  New 4        22,905   22,905        0      146.00       1,233                0
       Whole site  160,000  160,000       20      148.67      25,796                1

    16.2% of the ground is more than 100 m from a tap, with 1 of the campers.
    Checked 100,000 of 160,000 pixels against an exhaustive search: none missed its nearest tap.

    """
  with_plan(to_json(plan), () => expect_printed("suggest plan.json --size 400 --taps 4", expected))
}

test "a lane that has no spot still gets its taps" with scenarios {
  plan = `
    {"name": "Lane", "boundary": [[358000, 139000], [358100, 139000], [358100, 139050], [358500, 139050], [358500, 139055],
    [358100, 139055], [358100, 139100], [358000, 139100]],
    "camps": [],
    "taps": [{"name": "Yard", "at": [358050, 139050]}]}
    `
  expected = """
    #  New tap    East   North  Campers gained  Gained m²
    2  New 1    358092  139078               0        200
    3  New 2    358497  139053               0        525
    4  New 3    358292  139053               0      1,025

    Lane
    100 x 20 pixels of 5 m, which can put a distance off by 7.08 m

    #  Tap         Pixels  Area m²  Campers  Farthest m  Too far m²  Campers too far
    1  Yard           316    7,900        0       70.72           0                0
    2  New 1          102    2,550        0       98.24           0                0
    3  New 2           21      525        0      100.00           0                0
    4  New 3           41    1,025        0      100.00           0                0
       Whole site     480   12,000        0      100.00           0                0

    No ground is more than 100 m from a tap.
    Checked 480 of 480 pixels against an exhaustive search: none missed its nearest tap.

    """
  with_plan(plan, () => expect_printed("suggest plan.json --size 100", expected))
}

// When no tap is needed

test "if no pixel is dry, the usual report follows a line that says so" with scenarios {
  with_plan(fair, () => {
    mapped = run_command("map plan.json -o map.png --size 50 --limit 56")
    expect run_command("suggest plan.json -o same.png --size 50 --limit 56")
      == CommandResult { stdout: "No new tap is needed.\n\n{mapped.stdout}" }
    expect read_file_bytes("same.png") == read_file_bytes("map.png")
  })
}

test "the meadow needs no new tap at a limit of 220 m" with scenarios {
  expected = """
    No new tap is needed.

    Meadow Fair
    2000 x 1500 pixels of 0.2 m, which can put a distance off by 0.29 m

    #  Tap            Pixels  Area m²  Campers  Farthest m  Too far m²  Campers too far
    1  Gate        1,084,170   43,367      757      206.82           0                0
    2  Stage       1,603,580   64,143      443      219.95           0                0
       Whole site  2,687,750  107,510    1,200      219.95           0                0

    No ground is more than 220 m from a tap.
    Checked 100,000 of 2,687,750 pixels against an exhaustive search: none missed its nearest tap.

    """
  with_plan(meadow, () => expect_printed("suggest plan.json --limit 220", expected))
}

test "suggest points out a boundary that crosses itself too" with scenarios {
  expected = """
    No new tap is needed.

    Field
    180 x 200 pixels of 1 m, which can put a distance off by 1.42 m

    #  Tap         Pixels  Area m²  Campers  Farthest m  Too far m²  Campers too far
    1  South        9,000    9,000        0       94.56           0                0
    2  North        9,000    9,000        0       94.87           0                0
       Whole site  18,000   18,000        0       94.87           0                0

    The boundary crosses itself where edge 2-3 meets edge 4-1: check its corners.
    No ground is more than 100 m from a tap.
    Checked 18,000 of 18,000 pixels against an exhaustive search: none missed its nearest tap.

    """
  with_plan(swapped_corners, () => expect_printed("suggest plan.json --size 200", expected))
}

// Where a tap stands

test "exactly half a meter goes west and north" with scenarios {
  plan = `
    {"name": "Halves", "boundary": [[-300, -200], [100, -200], [100, 100], [-300, 100]],
    "camps": [{"name": "Low", "campers": 800, "outline": [[-280, -190], [-120, -190], [-120, -90], [-280, -90]]}],
    "taps": [{"name": "Gate", "at": [40, 60]}]}
    `
  expected = """
    #  New tap  East  North  Campers gained  Gained m²
    2  New 1    -198   -132             800     28,100
    3  New 2      -8   -112               0     29,000
    4  New 3    -158     18               0     26,175

    Halves
    80 x 60 pixels of 5 m, which can put a distance off by 7.08 m

    #  Tap         Pixels  Area m²  Campers  Farthest m  Too far m²  Campers too far
    1  Gate           821   20,525        0      118.54       1,400                0
    2  New 1        1,184   29,600      800      145.00       3,600                0
    3  New 2        1,347   33,675        0      135.10       3,900                0
    4  New 3        1,448   36,200        0      161.25       8,025                0
       Whole site   4,800  120,000      800      161.25      16,925                0

    14.2% of the ground is more than 100 m from a tap, with 0 of the campers.
    Checked 4,800 of 4,800 pixels against an exhaustive search: none missed its nearest tap.

    """
  with_plan(plan, () => expect_printed("suggest plan.json --size 80 --taps 3", expected))
}

test "a new tap isn't put beyond the boundary's line" with scenarios {
  plan = `
    {"name": "Wedge", "boundary": [[0, 0], [480, 0], [10, 110]], "camps": [],
    "taps": [{"name": "Gate", "at": [100, 20]}]}
    `
  expected = """
    #  New tap  East  North  Campers gained  Gained m²
    2  New 1     295     31               0      8,340
    3  New 2      99     61               0        891
    4  New 3     472      1               0        885
    5  New 4     197     41               0         12
    6  New 5      10     90               0         10

    Wedge
    2000 x 459 pixels of 0.24 m, which can put a distance off by 0.34 m

    #  Tap          Pixels  Area m²  Campers  Farthest m  Too far m²  Campers too far
    1  Gate         85,693    4,936        0       89.79           0                0
    2  New 1        92,675    5,338        0       91.03           0                0
    3  New 2        81,472    4,693        0       60.26           0                0
    4  New 3        19,086    1,099        0       90.97           0                0
    5  New 4       108,864    6,271        0       61.01           0                0
    6  New 5        69,877    4,025        0       90.30           0                0
       Whole site  457,667   26,362        0       91.03           0                0

    No ground is more than 100 m from a tap.
    Checked 100,000 of 457,667 pixels against an exhaustive search: none missed its nearest tap.

    """
  with_plan(plan, () => expect_printed("suggest plan.json", expected))
}

test "taps in a lane that has no whole meter are listed to the millimeter" with scenarios {
  plan = `
    {"name": "Towpath", "boundary": [[0, 0], [20, 0], [20, 10.2], [80, 10.2], [80, 10.8], [20, 10.8], [20, 20], [0, 20]],
    "camps": [], "taps": [{"name": "Yard", "at": [10, 10]}]}
    `
  expected = """
    #  New tap    East   North  Campers gained  Gained m²
    2  New 1        18      14               0          3
    3  New 2    79.800  10.600               0          8
    4  New 3        49  10.600               0          9

    Towpath
    200 x 50 pixels of 0.4 m, which can put a distance off by 0.57 m

    #  Tap         Pixels  Area m²  Campers  Farthest m  Too far m²  Campers too far
    1  Yard         1,875      300        0       14.15           0                0
    2  New 1          659      106        0       15.54           0                0
    3  New 2           39        6        0       15.20           0                0
    4  New 3           77       12        0       15.20           0                0
       Whole site   2,650      424        0       15.54           0                0

    No ground is more than 20 m from a tap.
    Checked 2,650 of 2,650 pixels against an exhaustive search: none missed its nearest tap.

    """
  with_plan(plan, () => expect_printed("suggest plan.json --size 200 --limit 20", expected))
}

// The saved plan

test "two taps are suggested for the meadow, and its saved plan has the same report"
    with scenarios {
  new_taps = """
    #  New tap  East  North  Campers gained  Gained m²
    3  New 1     250     40             330     14,718
    4  New 2     100    230               0     15,905

    """
  expected = """
    Meadow Fair
    2000 x 1500 pixels of 0.2 m, which can put a distance off by 0.29 m

    #  Tap            Pixels  Area m²  Campers  Farthest m  Too far m²  Campers too far
    1  Gate          661,382   26,455      627      120.27         862                0
    2  Stage         901,711   36,069       73      161.08       9,376                0
    3  New 1         611,136   24,445      500      159.17       5,353                0
    4  New 2         513,521   20,541        0      122.05         756                0
       Whole site  2,687,750  107,510    1,200      161.08      16,347                0

    15.3% of the ground is more than 100 m from a tap, with 0 of the campers.
    Checked 100,000 of 2,687,750 pixels against an exhaustive search: none missed its nearest tap.

    """
  with_plan(meadow, () => {
    expect_printed("suggest plan.json --taps 2 --save-plan better.json", "{new_taps}\n{expected}")
    expect_printed("map better.json", expected)
  })
}

test "taps at whole meters are saved, mapped at another size, and added to" with scenarios {
  suggested = """
    #  New tap  East  North  Campers gained  Gained m²
    3  New 1     245     45             330     14,328
    4  New 2     108    231               0     15,877
    5  New 3     362    153               0     10,391

    Meadow Fair
    899 x 675 pixels of 0.445 m, which can put a distance off by 0.63 m

    #  Tap          Pixels  Area m²  Campers  Farthest m  Too far m²  Campers too far
    1  Gate        133,211   26,379      614      120.11         947                0
    2  Stage       108,508   21,488       59      118.83         963                0
    3  New 1       102,265   20,251      527      156.01       1,594                0
    4  New 2       104,962   20,785        0      119.43         791                0
    5  New 3        93,924   18,599        0      157.26       2,081                0
       Whole site  542,870  107,502    1,200      157.26       6,376                0

    6.0% of the ground is more than 100 m from a tap, with 0 of the campers.
    Checked 100,000 of 542,870 pixels against an exhaustive search: none missed its nearest tap.

    """
  mapped = """
    Meadow Fair
    2000 x 1500 pixels of 0.2 m, which can put a distance off by 0.29 m

    #  Tap            Pixels  Area m²  Campers  Farthest m  Too far m²  Campers too far
    1  Gate          660,199   26,408      614      120.27         952                0
    2  Stage         536,836   21,474       58      118.96         952                0
    3  New 1         506,549   20,262      528      156.17       1,595                0
    4  New 2         520,031   20,801        0      119.78         797                0
    5  New 3         464,135   18,565        0      157.41       2,069                0
       Whole site  2,687,750  107,510    1,200      157.41       6,365                0

    6.0% of the ground is more than 100 m from a tap, with 0 of the campers.
    Checked 100,000 of 2,687,750 pixels against an exhaustive search: none missed its nearest tap.

    """
  added = """
    #  New tap  East  North  Campers gained  Gained m²
    6  New 4     392      6               0      3,171
    7  New 5     294    261               0      1,649

    Meadow Fair
    899 x 675 pixels of 0.445 m, which can put a distance off by 0.63 m

    #  Tap          Pixels  Area m²  Campers  Farthest m  Too far m²  Campers too far
    1  Gate        133,211   26,379      614      120.11         947                0
    2  Stage        78,144   15,475       59      100.17           0                0
    3  New 1        87,600   17,347      527      110.39          97                0
    4  New 2       102,809   20,359        0      119.43         482                0
    5  New 3        67,054   13,278        0      104.13          20                0
    6  New 4        30,451    6,030        0       88.44           0                0
    7  New 5        43,601    8,634        0      103.35          11                0
       Whole site  542,870  107,502    1,200      120.11       1,557                0

    1.5% of the ground is more than 100 m from a tap, with 0 of the campers.
    Checked 100,000 of 542,870 pixels against an exhaustive search: none missed its nearest tap.

    """
  with_plan(meadow, () => {
    expect_printed("suggest plan.json --size 900 --taps 3 --save-plan better.json", suggested)
    expect_printed("map better.json", mapped)
    expect_printed("suggest better.json --size 900 --taps 2", added)
  })
}

test "a plan's own tap isn't rounded, even if it's named as a new one" with scenarios {
  plan = `
    {"name": "Orchard", "boundary": [[358000.4, 139000.3], [358130.9, 139004.8], [358126.2, 139090.6], [358003.1, 139084.2]],
    "camps": [{"name": "Pear", "campers": 950, "outline": [[358040.5, 139010.5], [358120.5, 139010.5], [358120.5, 139070.5], [358040.5, 139070.5]]}],
    "taps": [{"name": "New 1", "at": [358020.449, 139030.551]}]}
    `
  suggested = """
    #  New tap    East   North  Campers gained  Gained m²
    2  New 2    358089  139040             559      2,826
    3  New 3    358056  139040             206      1,097
    4  New 4    358109  139040              87        875
    5  New 5    358071  139070              23      1,074

    Orchard
    400 x 277 pixels of 0.327 m, which can put a distance off by 0.47 m

    #  Tap          Pixels  Area m²  Campers  Farthest m  Too far m²  Campers too far
    1  New 1        26,619    2,846        7       56.17         754                0
    2  New 2        13,744    1,470      253       40.58         212                5
    3  New 3        18,326    1,960      297       42.21         313                5
    4  New 4        21,650    2,315      252       53.16         634                6
    5  New 5        20,340    2,175      141       54.04         507                1
       Whole site  100,679   10,766      950       56.17       2,420               17

    22.5% of the ground is more than 30 m from a tap, with 17 of the campers.
    Checked 100,000 of 100,679 pixels against an exhaustive search: none missed its nearest tap.

    """
  mapped = """
    Orchard
    1978 x 1369 pixels of 0.066 m, which can put a distance off by 0.10 m

    #  Tap            Pixels  Area m²  Campers  Farthest m  Too far m²  Campers too far
    1  New 1         651,670    2,839        7       56.32         751                0
    2  New 2         335,516    1,461      252       40.63         211                5
    3  New 3         450,449    1,962      297       42.71         314                5
    4  New 4         532,698    2,320      254       53.39         632                5
    5  New 5         500,854    2,182      140       54.38         508                1
       Whole site  2,471,187   10,764      950       56.32       2,416               16

    22.5% of the ground is more than 30 m from a tap, with 16 of the campers.
    Checked 100,000 of 2,471,187 pixels against an exhaustive search: none missed its nearest tap.

    """
  with_plan(plan, () => {
    expect_printed(
      "suggest plan.json --size 400 --limit 30 --taps 4 --save-plan better.json",
      suggested,
    )
    expect_printed("map better.json --limit 30", mapped)
    expect saved_plan().taps[0] == Tap { name: "New 1", at: (358_020.449, 139_030.551) }
  })
}

test "a saved plan has all that the plan had, and map gives it the report that was printed" (
  seed: u32,
  name: Text,
  limit: SmallLimit,
) with scenarios {
  var plan = pitched_plan(seed, 2, 255)
  (plan.name, plan.taps[0].name, plan.taps[0].at) = (name, name, (1.0 / 3.0, 0.0004))
  options = "-o map.png --size 40 --limit {limit} --check 9"
  with_plan(to_json(plan), () => {
    suggested = run_command("suggest plan.json {options} --taps 3 --save-plan better.json")
    mapped = run_command("map better.json {options}")
    expect suggested.exit_code == 0 and suggested.stdout.cut_text("\n\n").1 == mapped.stdout
    expect read_file("plan.json") == to_json(plan)

    saved = saved_plan()
    expect Plan { ..saved, taps: saved.taps.first_items(plan.taps.size) } == plan
  })
}

// These sites are a few meters across and full of thin corners, so rounding often goes wrong.
test "however a site lies, each tap is saved where it's listed, is on the site and gains a pixel" (
  seed: u32,
  west: Thousandths,
  south: Thousandths,
  limit: ShortLimit,
) with scenarios {
  tangled = tangled_plan(seed)
  (left, bottom) = (F64(west) / 1000.0, F64(south) / 1000.0)
  boundary: Outline = tangled.boundary.map(((x, y)) => (left + x / 16.0, bottom + y / 16.0))
  plan = plan_of(boundary, [boundary[0]])
  before = catchments.assign(plan, 40)
  with_plan(to_json(plan), () => {
    options = "-o map.png --size 40 --limit {limit} --save-plan better.json"
    printed = run_command("suggest plan.json {options}").stdout.lines()
    saved = saved_plan()
    after = catchments.assign(saved, 40)
    expect after.grid == before.grid and saved.taps[0] == plan.taps[0]

    var dry = plain_choice.dry_pixels(before, limit, before.taps).size
    for i in 1..saved.taps.size {
      cells = printed[i].words().list()
      expect cells[3].to_float() == saved.taps[i].at.0 and cells[4].to_float() == saved.taps[i].at.1
      expect plain.holds(after.site, after.taps[i].x, after.taps[i].y)

      still_dry = plain_choice.dry_pixels(after, limit, after.taps[..i + 1]).size
      expect still_dry < dry
      expect cells[6] == "{after.grid.square_meters(dry - still_dry)}"
      dry = still_dry
    }

    expect dry == 0
  })
}
