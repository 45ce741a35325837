{
  "start": "09:00",
  "end": "09:37",
  "experts": [
    {"name": "Ana", "from": "09:10", "until": "09:20"}
  ],
  "issues": [
    {"id": 1, "title": "A", "topic": "T", "minutes": 8, "experts": []},
    {"id": 2, "title": "B", "topic": "T", "minutes": 10, "experts": []},
    {"id": 3, "title": "C", "topic": "U", "minutes": 10, "experts": ["Ana"]},
    {"id": 4, "title": "D", "topic": "T", "minutes": 9, "experts": []}
  ]
}
