{
  "start": "09:00",
  "end": "10:00",
  "experts": [
    {"name": "Ana"}
  ],
  "issues": [
    {"id": 1, "title": "Masonry", "topic": "Layout", "minutes": 20, "experts": ["Ana"]},
    {"id": 2, "title": "Adopt masonry", "topic": "Layout", "minutes": 5, "experts": ["Ana"], "vote_on": 1},
    {"id": 3, "title": "Confirm the vote", "topic": "Layout", "minutes": 5, "experts": ["Ana"], "vote_on": 2, "status": "deferred"}
  ]
}
