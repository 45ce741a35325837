{
  "start": "11:00",
  "end": "14:00",
  "experts": [
    {"name": "Ana"},
    {"name": "Bo"},
    {"name": "Chen", "from": "13:00"},
    {"name": "Eli", "until": "13:30"}
  ],
  "issues": [
    {"id": 1, "title": "Wide-gamut blending", "topic": "Color", "minutes": 20, "experts": ["Ana", "Eli"]},
    {"id": 2, "title": "Color fonts", "topic": "Fonts", "minutes": 40, "experts": ["Bo"]},
    {"id": 3, "title": "Lunch", "topic": "General", "minutes": 60, "experts": [], "at": "12:00", "priority": 9},
    {"id": 4, "title": "Masonry", "topic": "Layout", "minutes": 40, "experts": ["Ana", "Chen"]},
    {"id": 5, "title": "Ruby overhang", "topic": "Text", "minutes": 20, "experts": ["Ana", "Bo"]}
  ]
}
