{
  "tickets": [[1, {
    "written": "2027-03-01T09:00:00.000252Z",
    "customer": {"name": "Ada", "phone": "", "note": ""},
    "job": {
      "garment": "jacket",
      "entries": [["jacket_waist", {
        "direction": "let_out",
        "quarters": 4,
        "readings": [
          [{"seam": "center_back", "side": "middle"}, {"measured": 16}],
          [{"seam": "side", "side": "left"}, "hidden"]
        ]
      }]],
      "answers": [["cloth", "everyday_cloth"], ["lining", "lined"]]
    },
    "prices": {"own": [["open_lining", 14.50]]},
    "verdicts": ["yes"],
    "total": 37.50
  }]],
  "last_number": 2
}
