{
  "start": "09:00",
  "end": "10:00",
  "experts": [
    {"name": "Ana"},
    {"name": "Bo"}
  ],
  "issues": [
    {"id": 1, "title": "Color fonts", "topic": "Fonts", "minutes": 30, "experts": ["Ana"]},
    {"id": 2, "title": "Guest report", "topic": "Liaison", "minutes": 20, "experts": ["Bo"], "at": "09:45", "priority": 1},
    {"id": 3, "title": "Ruby overhang", "topic": "Text", "minutes": 25, "experts": ["Ana"]}
  ]
}
