import alerts { NoRule, Rule, TimeWentBack }
import ./helpers { Desk, at, labels, matching }

fn patient_desk() -> Desk { Desk([Rule { name: "all", pending: 5m, notify: ["ann"] }]) }

test "an alert is announced once after its pending period, and resolved once" {
  var desk = patient_desk()
  expect desk.next_due() is none
  desk.fire("disk", 1m)
  expect desk.next_due() == 1m
  expect desk.advance(1m) == [] and desk.next_due() == 6m
  desk.fire("disk", 3m)
  expect desk.next_due() == 6m
  expect desk.advance(6m - 1us) == []
  expect desk.advance(6m) == ["ann: announced disk #1"]
  expect desk.advance(6m) == [] and desk.next_due() is none

  desk.clear("disk", 9m)
  expect desk.advance(9m) == ["ann: resolved disk #1"]
  desk.clear("disk", 9m)
  expect desk.advance(9m) == [] and desk.next_due() is none
}

test "a break starts the pending period again, and is never resolved" {
  var desk = patient_desk()
  desk.fire("disk", 0m)
  desk.clear("disk", 4m)
  desk.fire("disk", 4m)
  expect desk.advance(8m) == []
  expect desk.advance(9m) == ["ann: announced disk #1"]
}

test "firing after a resolution is a new episode, with its own pending period" {
  var desk = patient_desk()
  desk.fire("disk", 0m)
  expect desk.advance(5m) == ["ann: announced disk #1"]
  desk.clear("disk", 6m)
  expect desk.advance(6m) == ["ann: resolved disk #1"]
  desk.fire("disk", 6m)
  expect desk.advance(10m) == []
  expect desk.advance(11m) == ["ann: announced disk #2"]
}

test "firing before the resolution has gone out continues the episode" {
  var desk = patient_desk()
  desk.fire("disk", 0m)
  expect desk.advance(5m) == ["ann: announced disk #1"]
  desk.clear("disk", 6m)
  desk.fire("disk", 7m)
  expect desk.advance(7m) == []
  desk.clear("disk", 8m)
  expect desk.advance(8m) == ["ann: resolved disk #1"]
}

test "a late caller hears what is true now, and since when" {
  var desk = patient_desk()
  desk.fire("disk", 0m)
  desk.fire("fan", 0m)
  desk.clear("fan", 30m)
  [notification] = desk.manager.advance(at(1h)) else panic("expected one notification")
  expect notification.rule == "all"
  expect notification.notices.map(notice => (notice.labels, notice.since))
    == [(labels("disk"), at(5m))]
}

test "an alert follows the first rule that matches it" {
  var desk = Desk([
    Rule { name: "db", matchers: matching("team=db"), notify: ["ann", "bo"] },
    Rule { name: "rest", notify: ["cy"] },
  ])

  desk.fire("disk team=db", 0m)
  desk.fire("fan", 0m)
  expect desk.advance(0m)
    == ["ann: announced disk #1", "bo: announced disk #1", "cy: announced fan #2"]
}

test "a call that is refused changes nothing" {
  var desk = Desk([Rule { name: "disks", matchers: matching("disk"), notify: ["ann"] }])
  desk.fire("disk", 5m)
  expect desk.fire("fan", 9m) fails NoRule { labels: labels("fan") }
  expect desk.clear("disk", 4m) fails TimeWentBack { latest: at(5m) }
  expect desk.advance(4m) fails TimeWentBack { latest: at(5m) }
  expect desk.advance(5m) == ["ann: announced disk #1"]
}

test "a pending period that runs past the end of time never ends" {
  forever = Duration.from_seconds(Int.max_value())
  var desk = Desk([Rule { name: "all", pending: forever, notify: ["ann"] }])
  desk.fire("disk", 0m)
  expect desk.advance(forever) == [] and desk.next_due() is none
}

test "next_due can still be passed to advance after a later report" {
  var desk = patient_desk()
  desk.fire("disk", 0m)
  expect desk.advance(0m) == [] and desk.next_due() == 5m
  desk.clear("fan", 7m)
  expect desk.next_due() == 7m
  expect desk.advance(7m) == ["ann: announced disk #1"]
}
