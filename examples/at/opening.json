{
  "start": "09:00",
  "end": "10:00",
  "experts": [
    {"name": "Ana"},
    {"name": "Bo"}
  ],
  "issues": [
    {"id": 1, "title": "Opening remarks", "topic": "Admin", "minutes": 5, "experts": ["Ana"], "at": "09:00"},
    {"id": 2, "title": "Color fonts", "topic": "Fonts", "minutes": 25, "experts": ["Bo"]},
    {"id": 3, "title": "Masonry", "topic": "Layout", "minutes": 20, "experts": ["Ana"]},
    {"id": 4, "title": "Next steps", "topic": "Wrap-up", "minutes": 10, "experts": ["Bo"], "at": "09:50"}
  ]
}
