import ./fixtures { strip }
import ./gains { Gain }
import ./pixel { Pixel }

// A pixel is half a meter, and the first one's center is at the origin.
const half_meters = Grid { width: 9000, height: 9, pixel_mm: 500, west_mm: -250, north_mm: 250 }

fn choice_at(x: Int, y: Int, campers: Int = 0, pixels: Int = 1) -> Choice {
  pixel = Pixel { x, y }
  Choice { at: half_meters.center(pixel), pixel, gain: Gain { campers, pixels } }
}

test "each new tap goes last, with the first name that no tap has" {
  var plan = strip()
  (plan.taps[0].name, plan.taps[1].name) = ("New 3", "New 2")
  added = [Tap { name: "New 1", at: (0.0, 0.0) }, Tap { name: "New 4", at: (1.0, -0.5) }]
  expect add_taps(plan, [choice_at(0, 0), choice_at(2, 1)])
    == Plan { ..plan, taps: plan.taps + added }
}

test "positions have no commas, and areas are rounded halves up" {
  choices = [choice_at(0, 0, 1200, 4002), choice_at(8001, 1, 0, 1)]
  expect write(add_taps(strip(), choices), half_meters, choices) == """
    #  New tap      East   North  Campers gained  Gained m²
    3  New 1           0       0           1,200      1,001
    4  New 2    4000.500  -0.500               0          0

    """
}

expect write(strip(), half_meters, []) == "No new tap is needed.\n"

test "whole meters have no decimal point or commas, and zero has no sign" {
  expect [358_089.0, -93.0, 0.0, -0.0].map(coordinate) == ["358089", "-93", "0", "0"]
  expect [1000.001, -0.25].map(coordinate) == ["1000.001", "-0.250"]
}
