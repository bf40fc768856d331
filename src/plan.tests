const example = `
  {"name": "Fair", "boundary": [[0, 0], [80.5, 0], [0, 60]],
  "camps": [{"name": "Oak", "campers": 120, "outline": [[1, 1], [9, 1], [1, 9]]}],
  "taps": [{"name": "Gate", "at": [-2, 3.25]}]}
  `

test "reads a plan" {
  expect parse(example) == Plan {
    name: "Fair",
    boundary: [(0.0, 0.0), (80.5, 0.0), (0.0, 60.0)],
    camps: [Camp { name: "Oak", campers: 120, outline: [(1.0, 1.0), (9.0, 1.0), (1.0, 9.0)] }],
    taps: [Tap { name: "Gate", at: (-2.0, 3.25) }],
  }
}

// Returns the message for the example with one piece of it replaced.
fn refusal(piece: Str, replacement: Str) -> Text {
  _ = parse(example.replace(piece, replacement)) catch e { return "{e}" }
  "accepted"
}

test "says where a plan is wrong, and why" {
  expect refusal(", [0, 60]", "") == `"boundary": needs at least 3 corners`
  expect refusal(`{"name": "Gate", "at": [-2, 3.25]}`, "") == `"taps": needs at least one tap`
  expect refusal("80.5", "1e9") == `"boundary[1][0]": must be within 100,000 km of 0`
  expect refusal("120", "-1") == `"camps[0].campers": must be 0 to 4294967295`
  expect refusal("3.25", "3.25, 7") == `"taps[0].at[2]": has the wrong number of items`
  expect refusal("campers", "people")
    == `"camps[0]": line 2: the name at column 27 isn't allowed here`
}

test "any plan reads back from its JSON" (plan: Plan) { expect parse(to_json(plan)) == plan }
