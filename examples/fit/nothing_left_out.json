{
  "start": "09:00",
  "end": "09:30",
  "experts": [
    {"name": "Ana"},
    {"name": "Dara", "from": "09:10"}
  ],
  "issues": [
    {"id": 1, "title": "Color fonts", "topic": "Fonts", "minutes": 20, "experts": ["Ana", "Dara"]},
    {"id": 2, "title": "Masonry", "topic": "Layout", "minutes": 10, "experts": ["Ana"]}
  ]
}
