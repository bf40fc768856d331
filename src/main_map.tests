// What `map` and `sample` print.
import server/scenarios { run_command }
import ./fixtures { plan_of, rectangle }
import ./main { expect_printed, fair, meadow, swapped_corners, with_plan }
import ./plan { to_json }

test "maps a plan" with scenarios {
  expected = """
    Fair
    50 x 10 pixels of 2 m, which can put a distance off by 2.83 m

    #  Tap         Pixels  Area m²  Campers  Farthest m  Too far m²  Campers too far
    1  West           130      520       52       24.42           0                0
    2  East           370    1,480      148       55.79         524               52
       Whole site     500    2,000      200       55.79         524               52

    26.2% of the ground is more than 30 m from a tap, with 52 of the campers.
    Checked 7 of 500 pixels against an exhaustive search: none missed its nearest tap.

    """
  with_plan(fair, () => expect_printed("map plan.json --size 50 --limit 30 --check 7", expected))
}

test "maps the example in README.md" with scenarios {
  expected = """
    Meadow Fair
    2000 x 1500 pixels of 0.2 m, which can put a distance off by 0.29 m

    #  Tap            Pixels  Area m²  Campers  Farthest m  Too far m²  Campers too far
    1  Gate        1,084,170   43,367      757      206.82      14,206              100
    2  Stage       1,603,580   64,143      443      219.95      32,764              230
       Whole site  2,687,750  107,510    1,200      219.95      46,970              330

    43.7% of the ground is more than 100 m from a tap, with 330 of the campers.
    Checked 100,000 of 2,687,750 pixels against an exhaustive search: none missed its nearest tap.

    """
  with_plan(meadow, () => expect_printed("map plan.json", expected))
}

test "ties go north and then west, and areas may overlap or be empty and off the site"
    with scenarios {
  plan = `
    {"name": "Ties", "boundary": [[0, 0], [210, 0], [210, 210], [0, 210]],
    "camps": [{"name": "Oak", "campers": 441, "outline": [[0, 0], [210, 0], [210, 210], [0, 210]]},
    {"name": "Oak", "campers": 100, "outline": [[0, 110], [100, 110], [100, 210], [0, 210]]},
    {"name": "Spare", "campers": 0, "outline": [[500, 0], [600, 0], [600, 100], [500, 100]]}],
    "taps": [{"name": "South-east", "at": [155, 55]}, {"name": "South-west", "at": [55, 55]},
    {"name": "North-east", "at": [155, 155]}, {"name": "North-west", "at": [55, 155]}]}
    `
  expected = """
    Ties
    21 x 21 pixels of 10 m, which can put a distance off by 14.15 m

    #  Tap         Pixels  Area m²  Campers  Farthest m  Too far m²  Campers too far
    1  South-east     100   10,000      100       70.72           0                0
    2  South-west     110   11,000      110       70.72           0                0
    3  North-east     110   11,000      110       70.72           0                0
    4  North-west     121   12,100      221       70.72           0                0
       Whole site     441   44,100      541       70.72           0                0

    No ground is more than 100 m from a tap.
    Checked 7 of 441 pixels against an exhaustive search: none missed its nearest tap.

    """
  with_plan(plan, () => expect_printed("map plan.json --size 21 --check 7", expected))
}

test "a miss of the flood is reported" with scenarios {
  plan = `
    {"name": "Paddock", "boundary": [[0, 0], [160, 0], [160, 80], [0, 80]],
    "camps": [{"name": "Oak", "campers": 640, "outline": [[0, 0], [80, 0], [80, 40], [0, 40]]}],
    "taps": [{"name": "Gate", "at": [102, 33]}, {"name": "Bar", "at": [132, 78]}, {"name": "Barn", "at": [62, 73]},
    {"name": "Stage", "at": [102, 68]}]}
    `
  expected = """
    Paddock
    32 x 16 pixels of 5 m, which can put a distance off by 7.08 m

    #  Tap         Pixels  Area m²  Campers  Farthest m  Too far m²  Campers too far
    1  Gate           183    4,575      190       62.65         500               30
    2  Bar             65    1,625        0       51.48          25                0
    3  Barn           219    5,475      450       92.20       2,375              350
    4  Stage           45    1,125        0       25.00           0                0
       Whole site     512   12,800      640       92.20       2,900              380

    22.7% of the ground is more than 50 m from a tap, with 380 of the campers.
    Checked 512 of 512 pixels against an exhaustive search: 6 missed the nearest tap, by at most 8.94 m.

    """
  with_plan(plan, () => expect_printed("map plan.json --size 32 --limit 50", expected))
}

test "a pixel of exactly a tenth of the limit is mapped" with scenarios {
  expected = """
    Meadow Fair
    40 x 30 pixels of 10 m, which can put a distance off by 14.15 m

    #  Tap         Pixels  Area m²  Campers  Farthest m  Too far m²  Campers too far
    1  Gate           445   44,500      767      210.24      14,900               86
    2  Stage          635   63,500      433      206.16      31,800              201
       Whole site   1,080  108,000    1,200      210.24      46,700              287

    43.3% of the ground is more than 100 m from a tap, with 287 of the campers.
    Checked 1,080 of 1,080 pixels against an exhaustive search: none missed its nearest tap.

    """
  with_plan(meadow, () => expect_printed("map plan.json --size 40", expected))
}

test "a site of exactly a meter is mapped" with scenarios {
  expected = """
    One meter
    10 x 5 pixels of 0.1 m, which can put a distance off by 0.15 m

    #  Tap         Pixels  Area m²  Campers  Farthest m  Too far m²  Campers too far
    1  Gate            50        1        0        0.73           0                0
       Whole site      50        1        0        0.73           0                0

    No ground is more than 100 m from a tap.
    Checked 50 of 50 pixels against an exhaustive search: none missed its nearest tap.

    """
  var plan = plan_of(rectangle(0.0, 0.0, 1.0, 0.5), [(0.25, 0.25)])
  (plan.name, plan.taps[0].name) = ("One meter", "Gate")
  with_plan(to_json(plan), () => expect_printed("map plan.json --size 10", expected))
}

test "the sample's saved plan gives the same report as the sample" with scenarios {
  with_plan(fair, () => {
    invented =
      run_command("sample -o map.png --seed 5 --save-plan site.json --size 220 --check 1600")
    expect invented.exit_code == 0 and invented.stdout.starts_with("Sample festival 5\n")
    expect run_command("map site.json -o map.png --size 220 --check 1600") == invented
  })
}

// The warnings

test "a boundary that crosses itself is mapped, and pointed out" with scenarios {
  expected = """
    Field
    1800 x 2000 pixels of 0.1 m, which can put a distance off by 0.15 m

    #  Tap            Pixels  Area m²  Campers  Farthest m  Too far m²  Campers too far
    1  South         900,000    9,000        0       94.84           0                0
    2  North         900,000    9,000        0       94.87           0                0
       Whole site  1,800,000   18,000        0       94.87           0                0

    The boundary crosses itself where edge 2-3 meets edge 4-1: check its corners.
    No ground is more than 100 m from a tap.
    Checked 100,000 of 1,800,000 pixels against an exhaustive search: none missed its nearest tap.

    """
  with_plan(swapped_corners, () => expect_printed("map plan.json", expected))
}

test "a tap that's mistyped beyond the limit from the site is pointed out" with scenarios {
  expected = """
    Meadow Fair
    2000 x 231 pixels of 1.3 m, which can put a distance off by 1.84 m

    #  Tap         Pixels  Area m²  Campers  Farthest m  Too far m²  Campers too far
    1  Gate        63,776  107,781    1,200      357.55      78,576              543
    2  Stage            0        0        0           -           0                0
       Whole site  63,776  107,781    1,200      357.55      78,576              543

    Tap 2, "Stage", is more than 100 m from the site: check its position.
    73.0% of the ground is more than 100 m from a tap, with 543 of the campers.
    Checked 63,776 of 63,776 pixels against an exhaustive search: none missed its nearest tap.

    """
  with_plan(meadow.replace("260", "2600"), () => expect_printed("map plan.json", expected))
}

test "a tap whose pixel is exactly the limit from the site isn't pointed out" with scenarios {
  plan = `
    {"name": "Reach", "boundary": [[0, 0], [200, 0], [200, 100], [0, 100]], "camps": [],
    "taps": [{"name": "Edge", "at": [297, 52]}, {"name": "Past", "at": [302, 32]}, {"name": "Corner", "at": [257, 182]},
    {"name": "Beyond", "at": [-62, 182]}, {"name": "Far", "at": [-98, 12]}]}
    `
  expected = """
    Reach
    80 x 37 pixels of 5 m, which can put a distance off by 7.08 m

    #  Tap         Pixels  Area m²  Campers  Farthest m  Too far m²  Campers too far
    1  Edge           154    3,850        0      200.07       3,825                0
    2  Past           140    3,500        0      196.60       3,475                0
    3  Corner         107    2,675        0      193.01       2,650                0
    4  Beyond         138    3,450        0      200.00       3,450                0
    5  Far            261    6,525        0      199.07       6,500                0
       Whole site     800   20,000        0      200.07      19,900                0

    Tap 4, "Beyond", is more than 100 m from the site: check its position.
    99.5% of the ground is more than 100 m from a tap, with 0 of the campers.
    Checked 800 of 800 pixels against an exhaustive search: none missed its nearest tap.

    """
  with_plan(plan, () => expect_printed("map plan.json --size 80", expected))
}

test "crossed outlines and then distant taps come before the other lines" with scenarios {
  plan = `
    {"name": "Pond", "boundary": [[0, 0], [200, 0], [200, 100], [0, 100], [0, 50], [80, 50], [80, 70], [120, 70],
    [120, 30], [80, 30], [80, 50], [0, 50], [0, 0]],
    "camps": [{"name": "Touch", "campers": 40, "outline": [[130, 10], [190, 10], [190, 60], [160, 10], [130, 60]]},
    {"name": "Over", "campers": 100, "outline": [[180, 60], [300, 60], [300, 100], [180, 100]]},
    {"name": "Elm", "campers": 300, "outline": [[10, 60], [10, 90], [70, 60], [70, 92]]}],
    "taps": [{"name": "Gate", "at": [31, 21]}, {"name": "Twin", "at": [31.5, 21]}, {"name": "Lost", "at": [400, 50]}]}
    `
  expected = """
    Pond
    100 x 25 pixels of 4 m, which can put a distance off by 5.66 m

    #  Tap         Pixels  Area m²  Campers  Farthest m  Too far m²  Campers too far
    1  Gate         1,150   18,400      440      184.40       7,904              140
    2  Twin             0        0        0           -           0                0
    3  Lost             0        0        0           -           0                0
       Whole site   1,150   18,400      440      184.40       7,904              140

    Camping area "Elm" crosses itself where edge 2-3 meets edge 4-1: check its corners.
    Tap 3, "Lost", is more than 100 m from the site: check its position.
    Tap 2 is on the same pixel as tap 1, whose row counts for both.
    Only 800 of the 4,800 m² of camping area "Over" are mapped, and all its campers are counted there.
    43.0% of the ground is more than 100 m from a tap, with 140 of the campers.
    Checked 1,150 of 1,150 pixels against an exhaustive search: none missed its nearest tap.

    """
  with_plan(plan, () => expect_printed("map plan.json --size 100", expected))
}
