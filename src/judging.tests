const sprint = Terms { kind: :sprint, wind_limit_mps: 2.0, offset_seconds: 0.24 }
const jump = Terms { kind: :jump, wind_limit_mps: 2.0, offset_seconds: none }

fn entry_with(fields: Str) -> Entry {
  json.decode<Entry>("\{\"event_id\":1,\"athlete\":\"Ada\",{fields}}")
}

test "only a hand time gets the offset" {
  by_hand = judge(entry_with(`"seconds":10.2,"timing":"hand","wind_mps":2.0`), sprint)
  expect by_hand.official_mark == 10.44 and by_hand.verdict == :eligible

  automatic = judge(entry_with(`"seconds":10.2,"timing":"automatic","wind_mps":2.1`), sprint)
  expect automatic.official_mark == 10.20 and automatic.verdict == :wind_assisted
}

test "a reading that's left out or null is missing" {
  mark = judge(entry_with(each(`"metres":7.52`, `"metres":7.52,"wind_mps":null`)), jump)
  expect mark.official_mark == 7.52 and mark.verdict == :wind_missing
}

test "a missing offset isn't taken for zero" {
  expect judge(entry_with(`"seconds":10.2,"timing":"hand"`), Terms {
    ..sprint,
    offset_seconds: none,
  }) fails error.Error { status: 409, .. }
}

test "an entry has to suit its event" {
  expect judge(entry_with(each(`"seconds":10.2`, `"metres":7.52`)), sprint) fails error.Error {
    status: 400,
    ..,
  }

  expect judge(
    entry_with(each(`"seconds":10.2,"timing":"hand"`, `"metres":7.52,"timing":"hand"`)),
    jump,
  ) fails error.Error { status: 400, .. }
}
