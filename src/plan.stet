// A site plan, as its JSON file gives it.
import json { Json }

// The range takes in any national map grid, and keeps the geometry exact in whole millimeters.
pub type Meters = F64 where -100_000_000.0 <= it <= 100_000_000.0, "must be within 100,000 km of 0"

// How far from a tap water is too far away, in meters.
pub type Limit = Int where 1 <= it <= 100_000_000

// Meters to the east and to the north of any origin.
pub type Point = (Meters, Meters)

// A polygon's corners, in either direction. The last is joined to the first.
pub type Outline = List<Point> where it.size >= 3, "needs at least 3 corners"

pub type Taps = List<Tap> where not it.is_empty(), "needs at least one tap"

pub data Tap { name: Text, at: Point }
pub data Camp { name: Text, campers: u32, outline: Outline }
pub data Plan { name: Text, boundary: Outline, camps: List<Camp>, taps: Taps }

Tap is Json
Camp is Json
Plan is Json

// Unknown fields are refused, so that a misspelled one can't go unnoticed.
pub fn parse(file: [u8]) -> Plan { json.decode_strict<Plan>(file) }

// Puts each camping area and tap on a line of its own, so that the file is easy to edit.
pub fn to_json(plan: Plan) -> Text {
  """
    \{
      "name": {json.encode(plan.name)},
      "boundary": {json.encode(plan.boundary)},
      "camps": [
        {plan.camps.map(camp => json.encode(camp)).join(",\n    ")}
      ],
      "taps": [
        {plan.taps.map(tap => json.encode(tap)).join(",\n    ")}
      ]
    }

    """
}
