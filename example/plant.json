{
  "start": "2027-01-01T00:00:00Z",
  "units": [
    {"kind": "bin", "name": "rom", "opening_tons": 100, "metered_to": ["cv1"]},
    {"kind": "belt", "name": "cv1", "meters": 240, "to": "mill"},
    {"kind": "tank", "name": "mill", "opening_tons": 40, "overflow": {"above_tons": 40, "to": "cyclone"}},
    {"kind": "tank", "name": "cyclone", "opening_tons": 2, "metered_to": ["mill"], "overflow": {"above_tons": 2, "to": "leach1"}},
    {"kind": "tank", "name": "leach1", "opening_tons": 400, "overflow": {"above_tons": 400, "to": "leach2"}},
    {"kind": "tank", "name": "leach2", "opening_tons": 400, "overflow": {"above_tons": 400, "to": "tails"}},
    {"kind": "exit", "name": "tails"}
  ]
}
