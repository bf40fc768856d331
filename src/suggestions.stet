// Turns the places that were chosen into a plan's new taps, and lists them.
import unicode
import ./choosing { Choice }
import ./geometry { millimeters }
import ./grid { Grid }
import ./plan { Meters, Plan, Tap }

// Returns the plan with a new tap for each choice, after its own.
pub fn add_taps(plan: Plan, choices: [Choice]) -> Plan {
  claim identical(result, Plan { ..plan, taps: result.taps })
  claim result.taps.size == plan.taps.size + choices.size
  claim identical(result.taps[..plan.taps.size], plan.taps[..])
  claim every i, choice in choices { identical(result.taps[plan.taps.size + i].at, choice.at) }

  names = Set.of(plan.taps.map(tap => tap.name))
  var taps: List<Tap> = plan.taps, number = 0
  for choice in choices {
    number += 1
    while names.has("New {number}") { number += 1 }
    taps.push(Tap { name: "New {number}", at: choice.at })
  }

  Plan { ..plan, taps }
}

const headings: List<Text> = ["#", "New tap", "East", "North", "Campers gained", "Gained m²"]

// The plan's last taps are those of the choices.
pub fn write(plan: Plan, grid: Grid, choices: [Choice]) -> Text {
  if choices.is_empty() { return "No new tap is needed.\n" }

  var lines: List<List<Text>> = [headings]
  for i, choice in choices {
    index = plan.taps.size - choices.size + i
    tap = plan.taps[index]
    lines.push([
      "{index + 1}",
      tap.name,
      coordinate(tap.at.0),
      coordinate(tap.at.1),
      choice.gain.campers.with_commas(),
      grid.square_meters(choice.gain.pixels).text().with_commas(),
    ])
  }

  unicode.format_table(lines, [:right, :left, :right, :right, :right, :right])
}

fn coordinate(meters: Meters) -> Text {
  mm = millimeters(meters)
  if mm % 1000 == 0 { "{mm / 1000}" } else { meters.to_fixed(3) }
}
