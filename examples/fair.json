{
  "name": "Meadow Fair",
  "boundary": [[0, 0], [400, 0], [400, 250], [100, 300], [0, 200]],
  "camps": [
    {"name": "Oak", "campers": 1200, "outline": [[20, 20], [300, 20], [300, 120], [20, 120]]}
  ],
  "taps": [
    {"name": "Gate", "at": [80, 90]},
    {"name": "Stage", "at": [260, 170]}
  ]
}
