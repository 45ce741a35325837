{
  "start": "09:00",
  "end": "10:00",
  "experts": [
    {"name": "Ana"},
    {"name": "Bo"},
    {"name": "Fay"}
  ],
  "issues": [
    {"id": 1, "title": "Contrast function", "topic": "Color", "minutes": 10, "experts": ["Ana"]},
    {"id": 2, "title": "Color fonts", "topic": "Fonts", "minutes": 20, "experts": ["Bo"]},
    {"id": 3, "title": "Guest report", "topic": "Liaison", "minutes": 10, "experts": ["Ana", "Fay"], "at": "09:30"},
    {"id": 4, "title": "Ruby overhang", "topic": "Text", "minutes": 15, "experts": ["Ana", "Fay"]},
    {"id": 5, "title": "Adopt ruby overhang", "topic": "Text", "minutes": 5, "experts": ["Ana"], "vote_on": 4}
  ]
}
