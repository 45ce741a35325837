{
  "start": "09:00",
  "end": "10:00",
  "experts": [
    {"name": "Ana"},
    {"name": "Eli", "until": "09:30"}
  ],
  "issues": [
    {"id": 7, "title": "Charter", "topic": "Admin", "minutes": 20, "experts": ["Ana"], "at": "09:00", "priority": 2},
    {"id": 2, "title": "Color fonts", "topic": "Fonts", "minutes": 15, "experts": ["Ana", "Eli"], "priority": 1},
    {"id": 3, "title": "Guest report", "topic": "Liaison", "minutes": 35, "experts": ["Ana"], "at": "09:20", "priority": 1}
  ]
}
