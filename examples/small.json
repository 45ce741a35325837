{
  "start": "09:00",
  "end": "10:00",
  "experts": [{"name": "Ana"}, {"name": "Bo"}],
  "issues": [
    {"id": 1, "title": "Contrast", "topic": "Color", "minutes": 15, "experts": ["Ana"]},
    {"id": 2, "title": "Color fonts", "topic": "Fonts", "minutes": 30, "experts": ["Bo"]},
    {"id": 3, "title": "Masonry", "topic": "Layout", "minutes": 15, "experts": ["Ana", "Bo"]}
  ]
}
