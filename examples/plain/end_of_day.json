{
  "start": "23:35",
  "end": "24:00",
  "experts": [
    {"name": "Ana"},
    {"name": "Bo"}
  ],
  "issues": [
    {"id": 1, "title": "Gaps in subgrids", "topic": "Layout", "minutes": 20, "experts": ["Ana", "Bo"]},
    {"id": 2, "title": "Adopt subgrid gaps", "topic": "Ballots", "minutes": 5, "experts": ["Ana"], "vote_on": 1, "priority": 2},
    {"id": 3, "title": "Ruby overhang", "topic": "Text", "minutes": 10, "experts": ["Bo"], "priority": 1}
  ]
}
