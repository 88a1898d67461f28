// What new rules do to the alerts, waits and episodes that are under way.

import alerts { Escalation, Flap, Inhibition, NoRule, Rule, TimeWentBack }
import ./caller { Caller, announced, grouped, rota }
import ./helpers { Desk, at, labels, matching }

fn plain() -> Rule<Text> { Rule { name: "all", notify: ["ann"] } }

test "a pending period keeps its start, and ends no earlier than the change" {
  (pending, heard) = each((10s, 40), (40s, 40), (90s, 90))
  var caller = Caller(Rule { ..rota(), pending: 60s })
  caller.fire("disk", 0s)
  caller.change([Rule { ..rota(), pending }], 40s)
  expect caller.heard_by(120s) == ["{heard} ann: announced disk #1 since {heard}"]
}

test "an alert that came to count by the old rules needs no new pending period" {
  var caller = Caller(Rule { ..plain(), pending: 60s })
  caller.fire("disk", 0s)
  caller.fall_behind(until: 70s)
  caller.change([Rule { ..plain(), pending: 1h }], 70s)
  expect caller.heard_by(2h) == ["70 ann: announced disk #1 since 60"]
}

test "a calm keeps its start, and with no flap settings it ends at the change" {
  (calm, heard) = each((some(60s), 70), (some(20s), 50), (none, 50))
  var caller = Caller(Rule { ..rota(), flap: Flap { clears: 1, window: 100s, calm: 300s } })
  caller.fire("disk", 0s)
  caller.clear("disk", 10s)
  flap = calm.map(it => Flap { clears: 1, window: 100s, calm: it })
  caller.change([Rule { ..rota(), flap }], 50s)
  expect caller.heard_by(1h)
    == ["0 ann: announced disk #1 since 0", "{heard} ann: resolved disk #1 since {heard}"]
}

test "earlier clears count toward a flap only if its settings are the same" {
  (calm, heard) = each((300s, 340), (301s, 40))
  var caller = Caller(Rule { ..plain(), flap: Flap { clears: 2, window: 1h, calm: 300s } })
  caller.fire("disk", 0s)
  caller.clear("disk", 10s)
  caller.change([Rule { ..plain(), name: "new", flap: Flap { clears: 2, window: 1h, calm } }], 20s)
  caller.fire("disk", 30s)
  caller.clear("disk", 40s)
  expect caller.heard_by(1h).last() == "{heard} ann: resolved disk #2 since {heard}"
}

test "unsent news keeps the start of its wait" {
  (group_wait, heard) = each((5s, 20), (25s, 25), (50s, 50))
  var caller = Caller(Rule { ..plain(), group_wait: 30s })
  caller.fire("disk", 0s)
  caller.change([Rule { ..plain(), group_wait }], 20s)
  caller.change([Rule { ..plain(), group_wait: 30s }], 90s)
  caller.clear("disk", 100s)
  caller.change([Rule { ..plain(), group_wait }], 120s)
  expect caller.heard_by(1h)
    == ["{heard} ann: announced disk #1 since 0", "{100 + heard} ann: resolved disk #1 since 100"]
}

test "a break takes the new length, unless it was already long" {
  (changed, group_wait, heard) = each((39s, 100s, 100), (40s, 100s, 150), (20s, 15s, 65))
  var caller = Caller(Rule { ..plain(), group_wait: 30s })
  caller.fire("disk", 0s)
  caller.clear("disk", 10s)
  caller.fall_behind(until: changed)
  caller.change([Rule { ..plain(), group_wait }], changed)
  caller.fire("disk", 50s)
  expect caller.heard_by(1h) == ["{heard} ann: announced disk #1 since 50"]
}

test "an escalation that's overdue by the new rule goes out at the change" {
  var caller = Caller()
  caller.fire("disk", 0s)
  caller.change([Rule { ..rota(), escalations: [Escalation { after: 50s, notify: ["lee"] }] }], 70s)
  expect caller.heard_by(200s)
    == ["0 ann: announced disk #1 since 0", "70 lee: escalated disk #1 level 1 since 0"]
}

test "an escalation that a silence holds back takes the new length too" {
  var caller = Caller()
  caller.silence("disk", 50s, 200s, 0s)
  caller.fire("disk", 0s)
  caller.change(
    [Rule { ..rota(), escalations: [Escalation { after: 300s, notify: ["lee"] }] }],
    150s,
  )
  expect caller.heard_by(300s)
    == ["0 ann: announced disk #1 since 0", "300 lee: escalated disk #1 level 1 since 0"]
}

test "an episode keeps its level when its rule loses an escalation" {
  var caller = Caller()
  caller.fire("disk", 0s)
  caller.change([Rule { ..rota(), escalations: [] }], 150s)
  caller.clear("disk", 310s)
  expect caller.heard_by(1h) == [
    "0 ann: announced disk #1 since 0",
    "100 lee: escalated disk #1 level 1 since 0",
    "300 ann: reminded disk #1 level 1 since 0",
    "310 ann: resolved disk #1 level 1 since 310",
    "310 lee: resolved disk #1 level 1 since 310",
  ]
}

test "an episode goes on from its level when a later rule has more escalations again" {
  var caller = announced("host=a kind=disk")
  caller.change([Rule { ..grouped(), escalations: [] }], 150s)
  escalations: List<Escalation<Text>> = [
    Escalation { after: 100s, notify: ["lee"] },
    Escalation { after: 150s, notify: ["cy"] },
  ]

  caller.change([Rule { ..grouped(), escalations }], 200s)
  expect caller.heard_by(480s) == [
    "130 lee: escalated disk #1 level 1 since 0",
    "280 cy: escalated disk #1 level 2 since 0",
    "480 ann: reminded disk #1 level 2 since 0",
    "480 lee: reminded disk #1 level 2 since 0",
    "480 cy: reminded disk #1 level 2 since 0",
  ]
}

test "rules that would drop an alert are refused until it has been resolved" {
  only_fan = Rule { ..rota(), matchers: matching("fan") }
  var caller = Caller()
  caller.fire("disk", 0s)
  expect caller.change([only_fan], 40s) fails NoRule { labels: labels("disk") }
  expect caller.now() == 0s
  caller.clear("disk", 110s)
  caller.change([only_fan], 120s)
  expect caller.fire("disk", 130s) fails NoRule { labels: labels("disk") }
  expect caller.heard_by(1h) == [
    "0 ann: announced disk #1 since 0",
    "100 lee: escalated disk #1 level 1 since 0",
    "110 ann: resolved disk #1 level 1 since 110",
    "110 lee: resolved disk #1 level 1 since 110",
  ]
}

test "an alert needs a rule while it's pending or flapping, and not once its calm has run" {
  var desk =
    Desk([Rule { ..plain(), pending: 10s, flap: Flap { clears: 1, window: 1h, calm: 30s } }])
  desk.fire("disk", 0s)
  expect desk.manager.replace_rules([], [], at(5s)) fails NoRule { .. }
  desk.clear("disk", 20s)
  expect desk.manager.replace_rules([], [], at(50s - 1us)) fails NoRule { .. }
  desk.manager.replace_rules([], [], at(50s))
  expect desk.advance(50s) == [] and desk.next_due() is none
  expect desk.manager.replace_rules([], [], at(49s)) fails TimeWentBack { latest: at(50s) }
}

test "a resolution has the name and the group of the new rule" {
  var desk = Desk([plain()])
  desk.fire("disk site=oslo", 0s)
  expect desk.advance(0s) == ["ann: announced disk #1"]
  desk.clear("disk site=oslo", 10s)
  expect desk.manager.replace_rules([], [], at(10s)) fails NoRule { .. }
  disks = Rule<Text> {
    name: "disks",
    matchers: matching("disk"),
    group_by: ["site"],
    notify: ["bo"],
  }

  desk.manager.replace_rules([disks, plain()], [], at(10s))
  expect desk.manager.advance(at(10s)).map(each => (each.recipient, each.rule, each.group))
    == [("ann", "disks", labels("site=oslo"))]
}

test "new inhibitions apply to the alerts that are already firing" {
  inhibition = Inhibition { source: matching("power"), target: matching("disk") }
  var caller = Caller(Rule { ..plain(), pending: 10s })
  for alert in ["power", "disk"] { caller.fire(alert, 0s) }
  caller.change([Rule { ..plain(), pending: 10s }], 5s, [inhibition])
  caller.change([Rule { ..plain(), pending: 10s }], 50s)
  expect caller.heard_by(1h)
    == ["10 ann: announced power #1 since 10", "50 ann: announced disk #2 since 10"]
}

// At 50 disk is idle, and an advance would forget it, which would put it after fan.
test "the same rules again change nothing, not even which alert gets which id" {
  rule = Rule { ..plain(), pending: 5s, flap: Flap { clears: 2, window: 20s, calm: 1m } }
  var caller = Caller(rule)
  caller.fire("disk", 0s)
  caller.clear("disk", 10s)
  expect caller.heard_by(10s).size == 2
  if each(false, true) { caller.change([rule], 50s) }
  _ = caller.heard_by(50s)
  for alert in ["fan", "disk"] { caller.fire(alert, 60s) }
  expect caller.heard_by(1h) == ["65 ann: announced disk #2 since 65, announced fan #3 since 65"]
}
