{
  "start": "09:00",
  "end": "10:30",
  "experts": [
    {"name": "Eli", "until": "09:45"},
    {"name": "Ana"},
    {"name": "Dara", "from": "10:00"}
  ],
  "issues": [
    {"id": 5, "title": "Ruby overhang", "topic": "Text", "minutes": 15, "experts": ["Dara"], "priority": 4},
    {"id": 6, "title": "Wide-gamut blending", "topic": "Color", "minutes": 20, "experts": ["Ana", "Eli"], "priority": 3},
    {"id": 4, "title": "Fallback metrics", "topic": "Fonts", "minutes": 10, "experts": ["Ana", "Dara"], "priority": 2},
    {"id": 1, "title": "Vertical text", "topic": "Text", "minutes": 25, "experts": ["Dara"], "priority": 1},
    {"id": 2, "title": "Underline offsets", "topic": "Text", "minutes": 10, "experts": ["Dara"]},
    {"id": 3, "title": "Color fonts", "topic": "Fonts", "minutes": 5, "experts": ["Dara", "Eli"]},
    {"id": 7, "title": "Masonry", "topic": "Layout", "minutes": 40, "experts": ["Ana"], "priority": -1}
  ]
}
