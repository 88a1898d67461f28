import alerts { Flap, Rule }
import ./helpers { Desk, at, labels, matching }

fn site_desk() -> Desk {
  Desk([Rule { name: "all", group_by: ["site"], group_wait: 30s, notify: ["ann"] }])
}

test "a group waits from its first alert, and each group by itself" {
  var desk = site_desk()
  desk.fire("disk site=oslo", 0s)
  desk.fire("link site=rome", 10s)
  desk.fire("fan site=oslo", 29s)
  expect desk.advance(29s) == [] and desk.next_due() == 30s
  expect desk.advance(30s) == ["ann: announced disk #1, announced fan #2"]
  expect desk.next_due() == 40s
  expect desk.advance(40s) == ["ann: announced link #3"]
}

test "resolutions are grouped too, with whatever else is new" {
  var desk = site_desk()
  for alert in ["disk", "fan", "link"] { desk.fire("{alert} site=oslo", 0s) }
  _ = desk.advance(30s)
  desk.clear("disk site=oslo", 60s)
  desk.clear("fan site=oslo", 70s)
  desk.fire("power site=oslo", 80s)
  expect desk.advance(80s) == []
  expect desk.advance(90s) == ["ann: resolved disk #1, resolved fan #2, announced power #4"]
}

test "an alert that clears while its group waits is neither announced nor resolved" {
  var desk = site_desk()
  desk.fire("disk site=oslo", 0s)
  desk.clear("disk site=oslo", 29s)
  expect desk.advance(30s) == [] and desk.next_due() == 59s
  expect desk.advance(59s) == [] and desk.next_due() is none
}

test "alerts without the label are a group of their own" {
  var desk = site_desk()
  for alert in ["disk", "link site=", "fan"] { desk.fire(alert, 0s) }
  expect desk.manager.advance(at(30s)).map(each => (each.group, each.notices.size))
    == [(labels(""), 2), (labels("site="), 1)]
}

test "two rules don't share a group, even if they have one name" {
  var desk = Desk([
    Rule { name: "same", matchers: matching("disk"), notify: ["ann"] },
    Rule { name: "same", notify: ["ann"] },
  ])

  for alert in ["disk", "fan"] { desk.fire(alert, 0s) }
  expect desk.advance(0s) == ["ann: announced disk #1", "ann: announced fan #2"]
}

test "someone who is listed twice is told once" {
  var desk = Desk([Rule { name: "all", notify: ["ann", "bo", "ann"] }])
  desk.fire("disk", 0s)
  expect desk.advance(0s) == ["ann: announced disk #1", "bo: announced disk #1"]
}

test "alerts share a group only if they agree on every group_by label" {
  var desk = Desk([Rule { name: "all", group_by: ["site", "rack"], notify: ["ann"] }])
  for place in ["site=oslo rack=1", "site=oslo rack=2", "site=rome rack=1", "site=oslo", "rack=1"] {
    desk.fire("disk {place}", 0s)
  }

  desk.fire("fan site=oslo rack=1", 0s)
  expect desk.manager.advance(at(0s)).map(each => ("{each.group}", each.notices.size)) == [
    ("rack=1 site=oslo", 2),
    ("rack=2 site=oslo", 1),
    ("rack=1 site=rome", 1),
    ("site=oslo", 1),
    ("rack=1", 1),
  ]
}

test "saying the same again doesn't put off a group's wait" {
  var desk = site_desk()
  for time in [0s, 20s] { desk.fire("disk", time) }
  expect desk.advance(30s) == ["ann: announced disk #1"]
  for time in [40s, 60s] { desk.clear("disk", time) }
  expect desk.advance(70s) == ["ann: resolved disk #1"]
}

test "each of many people gets a group's news in one notification" {
  people = List.filled_by(20, n => "person{n}")
  var desk = Desk([Rule { name: "all", notify: people }])
  for alert in ["disk", "fan"] { desk.fire(alert, 0s) }
  expect desk.advance(0s) == people.map(person => "{person}: announced disk #1, announced fan #2")
}

test "an alert that keeps clearing within its group's wait is heard, whether or not it can flap" {
  flap = each<Flap?>(none, Flap { clears: 3, window: 5m, calm: 5m })
  var desk = Desk([Rule { name: "all", flap, group_wait: 30s, notify: ["ann"] }])
  var heard = List<Text>()
  for round in 0..100 {
    desk.fire("disk", round * 30s)
    heard += desk.advance(round * 30s)
    desk.clear("disk", round * 30s + 29s)
    heard += desk.advance(round * 30s + 29s)
  }

  expect heard == ["ann: announced disk #1"]
}
