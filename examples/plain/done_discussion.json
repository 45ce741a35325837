{
  "start": "09:00",
  "end": "10:00",
  "experts": [
    {"name": "Ana"},
    {"name": "Bo"},
    {"name": "Chen"},
    {"name": "Dara"}
  ],
  "issues": [
    {"id": 1, "title": "Spacing", "topic": "a11y", "minutes": 10, "experts": ["Bo", "Chen"]},
    {"id": 2, "title": "Adopt ruby", "topic": "Text", "minutes": 1, "experts": ["Ana", "Bo"], "vote_on": 4},
    {"id": 3, "title": "Masonry", "topic": "Layout", "minutes": 10, "experts": ["Ana", "Chen"]},
    {"id": 4, "title": "Ruby overhang", "topic": "Text", "minutes": 20, "experts": ["Dara"], "status": "done"}
  ]
}
