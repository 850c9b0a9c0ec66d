{
  "tickets": [[1, {
    "written": "2027-03-01T09:00:00Z",
    "customer": {"name": "Ada", "phone": "", "note": ""},
    "job": {
      "garment": "jacket",
      "entries": [["jacket_waist", {
        "direction": "let_out",
        "quarters": 4,
        "readings": [
          [{"seam": "center_back", "side": "middle"}, {"measured": 16}],
          [{"seam": "side", "side": "left"}, {"measured": 16}],
          [{"seam": "side", "side": "right"}, {"measured": 16}]
        ]
      }]],
      "answers": [["cloth", "everyday_cloth"], ["lining", "lined"]]
    },
    "prices": {"own": [["open_lining", 12.00], ["center_back", 18.00], ["side_seams", 28.00], ["press", 5.00]]},
    "verdicts": ["yes"],
    "total": 45.00,
    "promised": {
      "outcomes": [{
        "zone": "jacket_waist",
        "direction": "let_out",
        "quarters": 4,
        "verdict": "yes",
        "reasons": [],
        "pins": [["side", "left", 4], ["side", "right", 4]]
      }],
      "notices": ["lining"],
      "charges": [
        ["open_lining", 12.00, ["jacket_waist"]],
        ["side_seams", 28.00, ["jacket_waist"]],
        ["press", 5.00, ["jacket_waist"]]
      ]
    }
  }]],
  "last_number": 1
}
