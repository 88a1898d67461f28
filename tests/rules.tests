// With several rules, each alert has to be timed, addressed and named by its own.

import alerts { Escalation, Rule }
import ./helpers { Desk, at, labels, matching }

// "disk" follows the first rule, and anything else the second.
fn desk_with(first: Rule<Text>, take second: Rule<Text>) -> Desk {
  Desk([Rule { ..first, matchers: matching("disk") }, second])
}

fn prompt() -> Rule<Text> { Rule { name: "prompt", notify: ["ann"] } }

fn patient() -> Rule<Text> {
  Rule {
    name: "patient",
    pending: 1m,
    group_by: ["site"],
    group_wait: 2m,
    notify: ["bo"],
    escalations: [Escalation { after: 10m, notify: ["cy"] }],
    remind_every: 1h,
  }
}

test "next_due leads through every step of a later rule" {
  var desk = desk_with(prompt(), patient())
  desk.fire("fan", 0m)
  expect desk.advance(0m) == [] and desk.next_due() == 1m
  expect desk.advance(1m) == [] and desk.next_due() == 3m
  expect desk.advance(3m) == ["bo: announced fan #1"] and desk.next_due() == 13m
  expect desk.advance(13m) == ["cy: escalated fan #1"] and desk.next_due() == 73m
  expect desk.advance(73m) == ["bo: reminded fan #1", "cy: reminded fan #1"]
}

test "an alert doesn't wait for as long as an earlier rule would" {
  var desk = desk_with(patient(), prompt())
  for alert in ["disk", "fan"] { desk.fire(alert, 0m) }
  expect desk.advance(0m) == ["ann: announced fan #1"]
  expect desk.advance(3m) == ["bo: announced disk #2"]
  expect desk.advance(13m) == ["cy: escalated disk #2"]
}

test "a notification has the name and the group of its own rule" {
  var desk = desk_with(prompt(), patient())
  for alert in ["disk site=oslo", "fan site=oslo"] { desk.fire(alert, 0m) }
  expect desk.manager.advance(at(3m)).map(each => (each.recipient, each.rule, each.group))
    == [("ann", "prompt", labels("")), ("bo", "patient", labels("site=oslo"))]
}
