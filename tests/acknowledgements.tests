// When an acknowledgement ends.

import alerts { Flap, Inhibition, Rule }
import ./caller { Caller, announced, grouped, rota }
import ./helpers { matching }

const disk = "disk host=a"
const power = "power host=b"

// Returns a caller whose disk was announced at 30, and then acknowledged.
fn acknowledged(rule: Rule<Text> = grouped(), take inhibitions: List<Inhibition> = []) -> Caller {
  var caller = announced(disk, rule, inhibitions)
  expect caller.acknowledge(1, 31s)
  caller
}

test "a replacement's fault escalates, and can be acknowledged again" {
  var caller = acknowledged()
  caller.silence("host=a", 40s, 3600s, 30s)
  expect caller.retire("host=a", 50s) == 1
  caller.fire(disk, 3000s)
  expect caller.heard_by(3810s) == [
    "3600 lee: escalated disk #1 level 1 since 3000",
    "3800 ann: reminded disk #1 level 1 since 3000",
    "3800 lee: reminded disk #1 level 1 since 3000",
  ]

  expect caller.acknowledge(1, 3810s)
  caller.clear(disk, 5000s)
  expect caller.heard_by(9h) == [
    "5030 ann: resolved disk #1 level 1 since 5000",
    "5030 lee: resolved disk #1 level 1 since 5000",
  ]
}

test "a fault that comes back under a long inhibition escalates when that lifts" {
  inhibition = Inhibition { source: matching("power"), target: matching("disk") }
  var caller = acknowledged(inhibitions: [inhibition])
  caller.fire(power, 40s)
  caller.clear(disk, 50s)
  expect caller.heard_by(71s) == ["70 ann: announced power #2 since 40"]
  expect caller.acknowledge(2, 71s)
  caller.fire(disk, 80_000s)
  caller.clear(power, 86_400s)
  expect caller.heard_by(86_400s) == [
    "86400 lee: escalated disk #1 level 1 since 80000",
    "86400 ann: resolved power #2 since 86400",
  ]
}

test "a break of the group's wait ends an acknowledgement, even one given during it" {
  var caller = announced(disk)
  is_given_in_break = each(false, true)
  if not is_given_in_break { expect caller.acknowledge(1, 31s) }
  caller.silence("host=a", 40s, 100s, 30s)
  caller.clear(disk, 50s)
  caller.advance(60s)
  if is_given_in_break { expect caller.acknowledge(1, 60s) }

  var sooner = copy caller
  sooner.fire(disk, each(79s, 80s - 1us))
  expect sooner.heard_by(1000s) == []
  expect caller.heard_by(each(79s, 80s)) == []
  caller.fire(disk, 80s)
  expect caller.heard_by(180s) == ["180 lee: escalated disk #1 level 1 since 80"]
}

test "an unacknowledged episode keeps its times through a long break" {
  var caller = announced(disk)
  caller.silence("host=a", 40s, 100s, 30s)
  caller.clear(disk, 50s)
  expect caller.heard_by(each(79s, 80s)) == []
  caller.fire(disk, 80s)
  expect caller.heard_by(180s) == ["130 lee: escalated disk #1 level 1 since 80"]
}

test "newcomers are handed an episode when its acknowledgement ends" {
  var caller = acknowledged()
  caller.change([Rule { ..grouped(), notify: ["cy"] }], 40s)
  expect caller.retire("host=a", 50s) == 1
  caller.restart()
  caller.fire(disk, 50s)
  expect caller.heard_by(150s)
    == ["50 cy: handed_over disk #1 since 50", "150 lee: escalated disk #1 level 1 since 50"]
}

test "a late caller's long break ends an acknowledgement, and the episode keeps its level" {
  var caller = announced(disk)
  expect caller.heard_by(130s).size == 1 and caller.acknowledge(1, 130s)
  caller.fall_behind(until: 600s)
  for time in [140s, 490s] { caller.clear(disk, time) }
  for time in [500s, 600s] { caller.fire(disk, time) }
  expect caller.heard_by(700s) == [
    "700 ann: reminded disk #1 level 1 since 500",
    "700 lee: reminded disk #1 level 1 since 500",
  ]
}

test "a break is measured by the rule in force when the alert fires" {
  var caller = acknowledged()
  caller.silence("host=a", 40s, 100s, 30s)
  caller.clear(disk, 50s)

  var longer = copy caller
  longer.change([Rule { ..rota(), group_wait: 60s }], 90s)
  longer.fire(disk, 95s)
  expect longer.heard_by(1000s) == []
  caller.change([Rule { ..rota(), group_wait: 10s }], 55s)
  expect caller.heard_by(each(59s, 60s)) == []
  caller.fire(disk, 60s)
  expect caller.heard_by(160s) == ["160 lee: escalated disk #1 level 1 since 60"]
}

test "a flapping alert's break begins when its calm is over" {
  var caller = acknowledged(Rule { ..grouped(), flap: Flap { clears: 1, window: 1h, calm: 300s } })
  caller.clear(disk, 50s)

  var sooner = copy caller
  back = each(349s, 379s)
  sooner.fall_behind(until: back)
  sooner.fire(disk, back)
  expect sooner.heard_by(1h) == []
  caller.fall_behind(until: 380s)
  caller.fire(disk, 380s)
  expect caller.heard_by(480s) == ["480 lee: escalated disk #1 level 1 since 380"]
}

test "a fault that comes back goes unheard with no escalation, reminder or newcomer" {
  var caller = acknowledged(Rule { ..grouped(), escalations: [], remind_every: none })
  expect caller.retire("host=a", 50s) == 1
  caller.fire(disk, 50s)
  expect caller.heard_by(9h) == [] and caller.next_due() is none
}

test "with no group wait, even a break of no length ends an acknowledgement" {
  alert = "host=a kind=disk"
  var caller = announced(alert, rota())
  expect caller.acknowledge(1, 10s)
  caller.clear(alert, 50s)
  caller.fire(alert, 50s)
  expect caller.heard_by(150s) == ["150 lee: escalated disk #1 level 1 since 50"]
}
