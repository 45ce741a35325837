{
  "start": "09:00",
  "end": "09:30",
  "experts": [
    {"name": "Ana"},
    {"name": "Bo"}
  ],
  "issues": [
    {"id": 1, "title": "Color fonts", "topic": "Fonts", "minutes": 20, "experts": ["Ana"], "priority": 1},
    {"id": 2, "title": "Masonry", "topic": "Layout", "minutes": 15, "experts": ["Bo"], "at": "09:00"},
    {"id": 3, "title": "Ruby overhang", "topic": "Text", "minutes": 10, "experts": ["Ana"]},
    {"id": 4, "title": "Guest report", "topic": "Liaison", "minutes": 10, "experts": ["Bo"], "at": "16:00", "status": "deferred"},
    {"id": 5, "title": "Charter", "topic": "Admin", "minutes": 10, "experts": ["Bo"], "at": "09:05", "status": "done"}
  ]
}
