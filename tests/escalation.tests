import alerts { Escalation, Interval, Rule }
import ./caller { announced }
import ./helpers { Desk, at }

// Returns a desk that has announced "disk" to ann at 1m, and has two escalations ahead.
fn on_ladder(remind_every: Interval? = none) -> Desk {
  escalations: List<Escalation<Text>> = [
    Escalation { after: 10m, notify: ["bo"] },
    Escalation { after: 20m, notify: ["ann", "cy"] },
  ]

  rule = Rule<Text> { name: "all", group_wait: 1m, notify: ["ann"], escalations, remind_every }
  announced("disk", rule).by_hand()
}

test "an alert goes up each step, and all who heard of it get one resolution" {
  var desk = on_ladder()
  expect desk.next_due() == 11m and desk.advance(11m - 1us) == []
  expect desk.advance(11m) == ["bo: escalated disk #1"]
  expect desk.next_due() == 31m
  expect desk.advance(31m) == ["ann: escalated disk #1", "cy: escalated disk #1"]
  expect desk.next_due() is none
  desk.clear("disk", 40m)
  expect desk.advance(41m)
    == ["ann: resolved disk #1", "bo: resolved disk #1", "cy: resolved disk #1"]
}

test "an acknowledgement stops an escalation that is already due, but not the resolution" {
  var desk = on_ladder(remind_every: 1h)
  expect desk.advance(11m) == ["bo: escalated disk #1"]
  desk.fire("disk", 35m)
  expect desk.acknowledge(1)
  expect desk.advance(9h) == [] and desk.next_due() is none
  desk.clear("disk", 9h)
  expect desk.advance(10h) == ["ann: resolved disk #1", "bo: resolved disk #1"]
}

test "after the last step everyone is reminded" {
  var desk = on_ladder(remind_every: 1h)
  for time in [11m, 31m] { _ = desk.advance(time) }
  for time in [91m, 151m] {
    expect desk.next_due() == time
    expect desk.advance(time)
      == ["ann: reminded disk #1", "bo: reminded disk #1", "cy: reminded disk #1"]
  }
}

test "a late call moves up one step, and that step gets its full time to answer" {
  var desk = on_ladder()
  expect desk.advance(5h) == ["bo: escalated disk #1"]
  expect desk.advance(5h) == [] and desk.next_due() == 5h + 20m
}

test "a stale acknowledgement doesn't stop the next episode" {
  var desk = on_ladder()
  desk.clear("disk", 2m)
  expect desk.advance(3m) == ["ann: resolved disk #1"]
  desk.fire("disk", 4m)
  expect not desk.acknowledge(2)
  expect desk.advance(5m) == ["ann: announced disk #2"]
  expect not desk.acknowledge(1)
  expect desk.advance(15m) == ["bo: escalated disk #2"]
}

test "acknowledging a message leaves the rest of its group to escalate" {
  var desk = on_ladder()
  for alert in ["fan", "link"] { desk.fire(alert, 1m) }
  [message] = desk.manager.advance(at(2m)) else panic("expected one notification")
  expect desk.manager.acknowledge(message.episodes()) == 2
  expect desk.advance(15m) == ["bo: escalated disk #1"]
}

test "a cleared alert doesn't escalate while its resolution waits" {
  var desk = on_ladder()
  desk.clear("disk", 10m + 30s)
  expect desk.advance(11m) == []
  expect desk.advance(12m) == ["ann: resolved disk #1"]
}

test "a reminder isn't repeated at the end of time" {
  forever = Duration.from_seconds(Int.max_value())
  var desk = Desk([Rule { name: "all", notify: ["ann"], remind_every: 1m }])
  desk.fire("disk", forever)
  expect desk.advance(forever) == ["ann: announced disk #1"]
  expect desk.advance(forever) == [] and desk.next_due() is none
}

test "nothing is due for an acknowledged alert" {
  var desk = on_ladder(remind_every: 1h)
  expect desk.acknowledge(1)
  desk.fire("fan", 2m)
  desk.clear("fan", 2m)
  expect desk.advance(2m) == [] and desk.next_due() == 3m  // That's when fan is forgotten.
  expect desk.advance(3m) == [] and desk.next_due() is none
}

test "an acknowledgement outlasts a clear that's shorter than the group's wait" {
  var desk = on_ladder(remind_every: 1h)
  expect desk.acknowledge(1)
  desk.clear("disk", 5m)
  expect desk.advance(5m) == []
  desk.fire("disk", 5m + 59s)
  expect desk.advance(9h) == [] and desk.next_due() is none
}
