{
  "start": "09:00",
  "end": "10:00",
  "experts": [
    {"name": "Ana"},
    {"name": "Bo", "until": "09:30"},
    {"name": "Chen", "from": "09:20"}
  ],
  "issues": [
    {"id": 1, "title": "Gaps in subgrids", "topic": "Layout", "minutes": 20, "experts": ["Ana", "Chen"]},
    {"id": 2, "title": "Adopt subgrid gaps", "topic": "Layout", "minutes": 5, "experts": ["Ana", "Bo"], "vote_on": 1, "priority": 5},
    {"id": 3, "title": "Contrast function", "topic": "Color", "minutes": 20, "experts": ["Bo"], "priority": 1},
    {"id": 4, "title": "Publish the grid draft", "topic": "Layout", "minutes": 5, "experts": ["Ana"], "vote_on": 1},
    {"id": 5, "title": "Color fonts", "topic": "Fonts", "minutes": 15, "experts": ["Ana"], "priority": -1}
  ]
}
