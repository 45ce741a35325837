{
  "start": "09:00",
  "end": "10:00",
  "experts": [
    {"name": "Ana", "from": "08:00", "until": "12:00"},
    {"name": "Bo"},
    {"name": "Dara", "from": "14:00"}
  ],
  "issues": [
    {"id": 1, "title": "Ruby overhang", "topic": "Text", "minutes": 25, "experts": ["Ana", "Dara"], "priority": 3},
    {"id": 2, "title": "Adopt ruby overhang", "topic": "Text", "minutes": 5, "experts": ["Ana", "Bo"], "vote_on": 1, "priority": 2},
    {"id": 3, "title": "Color fonts", "topic": "Fonts", "minutes": 30, "experts": ["Ana"], "priority": 2},
    {"id": 4, "title": "Masonry", "topic": "Layout", "minutes": 40, "experts": ["Bo"], "priority": 1},
    {"id": 5, "title": "Gaps in subgrids", "topic": "Layout", "minutes": 25, "experts": ["Ana", "Bo"]},
    {"id": 6, "title": "Hanging quotes", "topic": "Text", "minutes": 5, "experts": ["Bo"], "status": "done"},
    {"id": 7, "title": "Contrast function", "topic": "Color", "minutes": 5, "experts": ["Bo"], "status": "deferred"},
    {"id": 8, "title": "Adopt contrast function", "topic": "Color", "minutes": 5, "experts": ["Bo"], "vote_on": 7},
    {"id": 9, "title": "Adopt hanging quotes", "topic": "Text", "minutes": 5, "experts": ["Bo"], "vote_on": 6, "priority": -1}
  ]
}
