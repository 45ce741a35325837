{
  "start": "09:00",
  "end": "10:00",
  "experts": [
    {"name": "Ana"},
    {"name": "Fay", "from": "09:20", "until": "09:40"}
  ],
  "issues": [
    {"id": 1, "title": "Color fonts", "topic": "Fonts", "minutes": 10, "experts": ["Fay"]},
    {"id": 2, "title": "Masonry", "topic": "Layout", "minutes": 30, "experts": ["Ana"]},
    {"id": 3, "title": "Fallback metrics", "topic": "Fonts", "minutes": 15, "experts": ["Ana", "Fay"]}
  ]
}
