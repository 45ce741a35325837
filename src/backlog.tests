import tasks

const sample = """
  \{"start": "09:00", "end": "10:00",
   "experts": [\{"name": "Ana", "from": "09:15", "until": "09:45"}, \{"name": "Bo"}],
   "issues": [
    \{"id": 1, "title": "Gaps", "topic": "Grid", "minutes": 20, "experts": ["Ana", "Bo"]},
    \{"id": 2, "title": "Adopt", "topic": "Grid", "minutes": 5, "experts": [],
     "priority": 3, "status": "deferred", "vote_on": 1, "at": "09:50"}]}
  """

test "a file is read, with defaults for what it leaves out" {
  backlog = parse(sample)
  expect (backlog.start.minute, backlog.end.minute) == (540, 600)
  expect backlog.experts.map(it => (it.from.minute, it.until.minute)) == [(555, 585), (0, 1440)]
  expect backlog.issues.map(it => (it.priority, it.status, it.vote_on))
    == [(0, :open, none), (3, :deferred, 1)]
  expect backlog.issues.map(it => it.at?.minute) == [none, 590]
}

// Returns the message for the sample with one piece replaced.
fn complaint(piece: Str, replacement: Str) -> Text {
  _ = parse(sample.replace(piece, replacement)) catch e { return "{e}" }
  "accepted"
}

test "names and numbers have to be unique, and known where they're used" {
  expect complaint(`"name": "Bo"`, `"name": "Ana"`) == `two experts are named "Ana"`
  expect complaint(`"id": 2`, `"id": 1`) == "two issues are numbered 1"
  expect complaint(`"Bo"]`, `"Cy"]`) == `#1 needs "Cy", who isn't among the experts`
  expect complaint(`"vote_on": 1`, `"vote_on": 3`) == "#2 is a vote on #3, which isn't listed"
  expect complaint(`"vote_on": 1`, `"vote_on": 2`) == "#2 is a vote on #2, which is itself a vote"
}

test "an issue can't name an expert twice, even if it isn't open" {
  expect complaint(`["Ana", "Bo"]`, `["Ana", "Ana"]`) == `#1 names "Ana" twice`
  expect complaint(`"experts": []`, `"experts": ["Bo", "Ana", "Bo"]`) == `#2 names "Bo" twice`
}

test "a bad value is refused with its place" {
  expect complaint(`"minutes": 5`, `"minutes": 0`) == `"issues[1].minutes": must be 1 to 1440`
  expect complaint("09:15", "9.15") == `"experts[0].from": must be a time from 00:00 to 24:00`
  expect complaint("09:45", "09:14") == "\"experts[0]\": has `until` before `from`"
  expect complaint("10:00", "09:00") == "must have `start` before `end`"
  expect complaint("until", "untill")
    == `"experts[0]": line 2: untill isn't allowed here. Did you mean until?`
}

test "an `at` has to be a time, even on an issue that's deferred" {
  expect complaint("09:50", each("09:60", "9:50", "24:01", "noon", ""))
    == `"issues[1].at": must be a time from 00:00 to 24:00`
  expect complaint(`"09:50"`, "950") == `"issues[1].at": must be a string`
}

test "null isn't a time, though `vote_on` may be null" {
  expect complaint(`"09:50"`, "null") == `"issues[1].at": is null`
  expect complaint(`"09:15"`, "null") == `"experts[0].from": is null`
  expect complaint(`"vote_on": 1`, `"vote_on": null`) == "accepted"
}

test "damaged input is refused or read, without a panic or a hang" (position: u16, new_byte: u8?) {
  var input = copy sample.bytes
  index = Int(position) % input.size
  if new_byte is some(byte) { input[index] = byte } else { input.truncate(index) }
  _ = tasks.isolated(limits: tasks.Limits { cpu: :total(1s), memory: 1 << 28 }, () => {
    parse(input).issues.size catch _ { 0 }
  })
}
