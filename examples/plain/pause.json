{
  "start": "09:00",
  "end": "10:00",
  "experts": [
    {"name": "Ana"},
    {"name": "Bo"},
    {"name": "Eli", "until": "09:10"},
    {"name": "Dara", "from": "09:50"}
  ],
  "issues": [
    {"id": 1, "title": "Contrast function", "topic": "Color", "minutes": 10, "experts": ["Ana", "Eli"]},
    {"id": 2, "title": "Color fonts", "topic": "Fonts", "minutes": 10, "experts": ["Ana", "Bo"]},
    {"id": 3, "title": "Masonry", "topic": "Layout", "minutes": 10, "experts": ["Ana", "Bo", "Dara"]}
  ]
}
