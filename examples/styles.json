{
  "start": "09:00",
  "end": "11:30",
  "experts": [
    {"name": "Ana"},
    {"name": "Bo"},
    {"name": "Chen"},
    {"name": "Dara", "from": "09:30"},
    {"name": "Eli", "until": "11:00"}
  ],
  "issues": [
    {"id": 11, "title": "Wide-gamut blending", "topic": "Color", "minutes": 20, "experts": ["Ana", "Eli"]},
    {"id": 12, "title": "Gaps in subgrids", "topic": "Layout", "minutes": 25, "experts": ["Bo", "Chen"]},
    {"id": 13, "title": "Fallback metrics", "topic": "Fonts", "minutes": 15, "experts": ["Chen", "Dara"]},
    {"id": 14, "title": "Contrast function", "topic": "Color", "minutes": 15, "experts": ["Bo"]},
    {"id": 15, "title": "Adopt subgrid gaps", "topic": "Layout", "minutes": 5, "experts": ["Ana", "Bo", "Chen"], "vote_on": 12, "priority": 1},
    {"id": 16, "title": "Color fonts", "topic": "Fonts", "minutes": 20, "experts": ["Ana", "Eli"]},
    {"id": 17, "title": "Ruby overhang", "topic": "Text", "minutes": 20, "experts": ["Dara"]},
    {"id": 18, "title": "Masonry", "topic": "Layout", "minutes": 60, "experts": ["Bo", "Eli"], "priority": -1},
    {"id": 19, "title": "Underline offsets", "topic": "Text", "minutes": 15, "experts": ["Ana", "Chen"]},
    {"id": 20, "title": "Hanging quotes", "topic": "Text", "minutes": 10, "experts": ["Dara"], "status": "done"}
  ]
}
