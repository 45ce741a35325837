{
  "start": "11:30",
  "end": "13:30",
  "experts": [
    {"name": "Ana"}
  ],
  "issues": [
    {"id": 9, "title": "Closing remarks", "topic": "General", "minutes": 5, "experts": [], "at": "13:25"},
    {"id": 1, "title": "Contrast function", "topic": "Color", "minutes": 30, "experts": ["Ana"], "priority": 1},
    {"id": 2, "title": "Adopt contrast", "topic": "Color", "minutes": 30, "experts": ["Ana"], "priority": 1, "vote_on": 1},
    {"id": 3, "title": "Lunch", "topic": "General", "minutes": 60, "experts": [], "at": "12:00", "priority": 9},
    {"id": 5, "title": "Guest report", "topic": "General", "minutes": 15, "experts": [], "at": "11:30"}
  ]
}
