import alerts { EmptySilence, Escalation, Rule, SilenceId, TimeWentBack }
import ./caller { Caller, announced, grouped }
import ./helpers { Desk, at }

fn plain_desk() -> Desk { Desk([Rule { name: "all", notify: ["ann"] }]) }

// Returns a desk that announced "disk" at 10m, and then silenced it until 1h.
fn announced_then_silenced() -> Desk {
  escalations: List<Escalation<Text>> = [Escalation { after: 20m, notify: ["bo"] }]
  rule = Rule<Text> { name: "all", pending: 10m, notify: ["ann"], escalations }
  var desk = announced("disk", rule).by_hand()
  desk.silence("disk", 10m, 1h, 10m)
  desk
}

test "a silence covers its start, and not its end" {
  var desk = plain_desk()
  desk.silence("site=oslo", 10m, 20m, 0m)
  desk.fire("disk site=oslo", 10m - 1us)
  expect desk.advance(10m - 1us) == ["ann: announced disk #1"]
  desk.fire("fan site=oslo", 10m)
  expect desk.advance(10m) == [] and desk.next_due() == 20m
  expect desk.advance(20m - 1us) == []
  expect desk.advance(20m) == ["ann: announced fan #2"]
  expect desk.manager.silences.is_empty()
}

test "a silenced alert is left out of its group, and doesn't hurry it" {
  var desk = Desk([Rule { name: "all", group_wait: 1m, notify: ["ann"] }])
  desk.silence("disk", 0m, 1h, 0m)
  desk.fire("disk", 0m)
  desk.fire("fan", 5m)
  expect desk.advance(5m) == []
  expect desk.advance(6m) == ["ann: announced fan #1"]
}

test "an alert that comes and goes under a silence is never mentioned" {
  var desk = plain_desk()
  desk.silence("", 0m, 1h, 0m)
  desk.fire("disk", 1m)
  expect desk.advance(1m) == []
  desk.clear("disk", 2m)
  expect desk.advance(1h) == []
}

test "a resolution waits for every silence to end" {
  var desk = announced_then_silenced()
  desk.silence("", 1h, 2h, 10m)
  desk.clear("disk", 15m)
  expect desk.advance(15m) == [] and desk.advance(1h) == []
  expect desk.next_due() == 2h
  expect desk.advance(2h) == ["ann: resolved disk #1"]
}

test "firing again under a silence continues the episode, even at the last moment" {
  var desk = announced_then_silenced()
  expect desk.acknowledge(1)
  desk.clear("disk", 15m)
  expect desk.advance(15m) == []
  desk.fire("disk", 59m)
  expect desk.advance(1h) == [] and desk.next_due() == 79m
  expect desk.advance(79m) == ["bo: escalated disk #1"]
  desk.clear("disk", 2h)
  expect desk.advance(2h) == ["ann: resolved disk #1", "bo: resolved disk #1"]
}

test "an escalation waits for the silence to end" {
  var desk = announced_then_silenced()
  expect desk.advance(30m) == [] and desk.next_due() == 1h
  expect desk.advance(1h) == ["bo: escalated disk #1"]
}

test "a silence can be lifted early, once" {
  var desk = plain_desk()
  disks = desk.silence("disk", 0m, 1h, 0m)
  desk.silence("fan", 0m, 1h, 0m)
  for alert in ["disk", "fan"] { desk.fire(alert, 5m) }
  expect desk.advance(5m) == []
  expect desk.manager.lift(disks, at(5m)) and not desk.manager.lift(disks, at(5m))
  expect desk.next_due() == 5m
  expect desk.advance(5m) == ["ann: announced disk #1"]
}

test "a silence outlasts other calls, and the end or lifting of other silences" {
  var desk = plain_desk()
  ended = desk.silence("disk", 0m, 5m, 0m)
  lifted = desk.silence("disk", 0m, 9h, 0m)
  desk.silence("disk", 30m, 1h, 0m)
  expect desk.advance(5m) == []
  desk.silence("fan", 5m, 9h, 5m)
  expect not desk.manager.lift(ended, at(5m)) and desk.manager.lift(lifted, at(5m))
  expect desk.advance(10m) == []
  desk.fire("disk", 30m)
  expect desk.advance(30m) == [] and desk.next_due() == 1h
  expect desk.advance(1h) == ["ann: announced disk #1"]
}

test "a silence that could mute nothing is refused" {
  var desk = plain_desk()
  _ = desk.advance(10m)
  expect desk.silence("disk", 20m, 20m, 10m) fails EmptySilence {}
  expect desk.silence("disk", 0m, 10m, 10m) fails EmptySilence {}
}

test "a silence that muted nothing still leaves the list when it ends" {
  var desk = plain_desk()
  desk.silence("disk", 0m, 1h, 0m)
  expect desk.advance(1h) == [] and desk.manager.silences.is_empty()
}

// Returns a caller whose disk has fired since 0, under silence 1, which ends at 10,000.
fn long_silenced() -> Caller {
  var caller = Caller(grouped())
  caller.restarts_after_each_call = each(false, true)
  caller.silence("host=a", 0s, 10_000s, 0s)
  caller.fire("disk host=a", 0s)
  caller
}

test "what a silence held back is due when it's lifted, and no earlier" {
  var caller = long_silenced()
  expect caller.lift(SilenceId(1), 3600s) and caller.next_due() == 3600s
  expect not caller.lift(SilenceId(1), 3650s) and caller.now() == 3650s
  expect caller.heard_by(3700s)
    == ["3600 ann: announced disk #1 since 0", "3700 lee: escalated disk #1 level 1 since 0"]
}

test "a silence that has ended by the time of the call is refused" {
  var caller = long_silenced()
  expect caller.silence("host=a", 1000s, each(2000s, 3600s), 3600s) fails EmptySilence {}
  expect caller.now() == 30s
}

test "silencing and lifting refuse a time that goes back, ahead of any other error" {
  var caller = long_silenced()
  expect caller.lift(SilenceId(1), 3600s)
  expect caller.lift(SilenceId(1), 3599s) fails TimeWentBack { .. }
  expect caller.silence("host=a", 1000s, each(1000s, 2000s, 9000s), 3599s) fails TimeWentBack { .. }
  expect caller.heard_by(3600s) == ["3600 ann: announced disk #1 since 0"]
}

test "a late caller who adds a silence isn't asked to advance to an earlier time" {
  var desk = plain_desk()
  desk.fire("disk", 0m)
  desk.silence("", 2h, 3h, 1h)
  expect desk.manager.now == at(1h) and desk.next_due() == 1h
}

test "lifting a silence that has ended, or is unknown, only moves the time on" {
  var desk = plain_desk()
  expect not desk.manager.lift(SilenceId(1), at(5m))
  expect desk.manager.now == at(5m) and desk.next_due() is none
  id = desk.silence("disk", 5m, 1h, 5m)
  expect not desk.manager.lift(SilenceId(2), at(10m)) and desk.next_due() == 1h
  time = each(1h, 2h)
  expect not desk.manager.lift(id, at(time))
  expect desk.manager.now == at(time) and desk.next_due() == time
}
