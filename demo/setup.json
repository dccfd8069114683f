{
  "search": {"from": 0, "to": 21600},
  "frame_step": {"min": 9, "max": 11},
  "counters": [
    {"name": "coarse", "size": 256, "rate": 1, "per_seconds": 60, "jitter": 0},
    {"name": "medium", "size": 1024, "rate": 1, "jitter": 1},
    {"name": "fine", "size": 1024, "rate": 16, "jitter": 1}
  ],
  "known": [
    {"frame": "crater-1", "time": 1210.25},
    {"frame": "pole-2", "time": 12020.5}
  ]
}
