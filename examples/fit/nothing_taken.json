{
  "start": "09:00",
  "end": "09:30",
  "experts": [
    {"name": "Eli", "from": "07:00", "until": "08:30"}
  ],
  "issues": [
    {"id": 1, "title": "Color fonts", "topic": "Fonts", "minutes": 20, "experts": ["Eli"]},
    {"id": 2, "title": "Masonry", "topic": "Layout", "minutes": 31, "experts": ["Eli"]}
  ]
}
