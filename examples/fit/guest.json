{
  "start": "09:00",
  "end": "10:00",
  "experts": [
    {"name": "Ana"},
    {"name": "Fay", "from": "09:25", "until": "09:35"}
  ],
  "issues": [
    {"id": 1, "title": "Guest report", "topic": "Liaison", "minutes": 10, "experts": ["Ana", "Fay"], "priority": 2},
    {"id": 2, "title": "Masonry", "topic": "Layout", "minutes": 30, "experts": ["Ana"], "priority": 1},
    {"id": 3, "title": "Color fonts", "topic": "Fonts", "minutes": 20, "experts": ["Ana"]}
  ]
}
