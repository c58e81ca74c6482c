[
  { "name": "intro", "duration_ms": 45000, "segment_ms": 2000, "kbps": [250, 800, 2400] },
  {
    "name": "forklift-safety",
    "duration_ms": 1800000,
    "segment_ms": 4000,
    "safety_ms": 8000,
    "kbps": [300, 750, 1500, 3000, 6000]
  }
]
