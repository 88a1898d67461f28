// Saving a manager, and carrying on with the one that's restored.

import alerts { Flap, Manager, Rule, SilenceId, TimeWentBack }
import codec
import ./caller { Caller, grouped, restore, rota }
import ./helpers { Desk, at }

// Returns what's saved at 50, when disk is acknowledged, fan isn't, and pump is silenced.
fn three_alerts() -> List<u8> {
  var caller = Caller()
  expect caller.silence("pump", 0s, 200s, 0s) == SilenceId(1)
  caller.fire("disk", 0s)
  expect caller.heard_by(0s) == ["0 ann: announced disk #1 since 0"] and caller.acknowledge(1, 0s)
  caller.fire("fan", 10s)
  caller.fire("pump", 20s)
  expect caller.heard_by(50s) == ["10 ann: announced fan #2 since 10"]
  caller.advance(50s)
  caller.save()
}

test "episodes, acknowledgements, silences and ids carry on after a restart" {
  var caller = Caller.of(restore(three_alerts()))
  for alert in ["disk", "fan", "pump"] { caller.fire(alert, 80s) }
  caller.clear("disk", 120s)
  expect caller.silence("link", 120s, 130s, 120s) == SilenceId(2)
  expect caller.heard_by(200s) == [
    "110 lee: escalated fan #2 level 1 since 10",
    "120 ann: resolved disk #1 since 120",
    "200 ann: announced pump #3 since 20",
  ]
}

test "pending periods, waits and flaps carry on through a restart after every call" {
  flap = Flap { clears: 2, window: 1000s, calm: 300s }
  var caller = Caller(Rule { ..rota(), pending: 60s, group_wait: 30s, flap })
  caller.restarts_after_each_call = true
  for (fires, clears) in [(0s, 100s), (110s, 200s)] {
    caller.fire("disk", fires)
    caller.clear("disk", clears)
  }

  expect caller.heard_by(1h) == [
    "90 ann: announced disk #1 since 60",
    "190 lee: escalated disk #1 level 1 since 110",
    "390 ann: reminded disk #1 level 1 since 110 flapping",
    "390 lee: reminded disk #1 level 1 since 110 flapping",
    "530 ann: resolved disk #1 level 1 since 500",
    "530 lee: resolved disk #1 level 1 since 500",
  ]
}

test "a restored manager is at its saved time" {
  var desk = Desk { manager: restore(three_alerts()) }
  expect desk.fire("disk", 49s) fails TimeWentBack { latest: at(50s) }
  expect desk.manager.replace_rules([rota()], [], at(49s)) fails TimeWentBack { latest: at(50s) }
}

test "data that's cut short, damaged or something else is refused" {
  data = three_alerts()
  expect restore("hello") fails :unreadable
  expect restore(data + [0]) fails :unreadable
  for position in 0..data.size {
    expect restore(data[..position]) fails :unreadable
    var damaged = copy data
    damaged[position] ^= 1
    expect restore(damaged) fails :unreadable
  }
}

test "a recipient who can't be read back is named" {
  expect Manager<Int>.restore(three_alerts(), text => text.to_int()) fails :unknown_recipient("ann")
}

test "two saved names that are read as one person get one copy of each notice" {
  var caller = Caller(grouped())
  caller.fire("disk", 0s)
  expect caller.heard_by(130s).size == 2
  caller.restart_reading("ann", "lee")
  caller.clear("disk", 340s)
  expect caller.heard_by(1h)
    == ["330 lee: reminded disk #1 level 1 since 0", "370 lee: resolved disk #1 level 1 since 340"]
}

// While lee waits for a handover, the saved manager asks for no advance before 1000. This is the
// save for which `restore` builds a second manager.
test "a newcomer under a mute has been told, if a name that's read as theirs was" {
  var caller = Caller()
  caller.fire("disk", 0s)
  caller.silence("disk", 10s, 1000s, 0s)
  caller.change([Rule { ..rota(), notify: ["lee"] }], 20s)
  expect caller.heard_by(20s).size == 1 and caller.next_due() == 1000s
  caller.restart_reading("ann", "lee")
  caller.clear("disk", 500s)
  expect caller.heard_by(1h) == ["1000 lee: resolved disk #1 since 500"]
}

test "two newcomers who are read as one person get one handover" {
  disk = "host=a kind=disk"
  rule = Rule { ..grouped(), notify: ["cy"], escalations: [] }
  var caller = Caller(rule)
  caller.fire(disk, 0s)
  caller.silence("host=a", 40s, 100s, 40s)
  caller.change([Rule { ..rule, notify: ["ann", "lee"] }], 50s)
  expect caller.heard_by(60s) == ["30 cy: announced disk #1 since 0"]
  caller.restart_reading("ann", "lee")
  caller.clear(disk, 110s)
  expect caller.heard_by(140s) == [
    "100 lee: handed_over disk #1 since 0",
    "140 cy: resolved disk #1 since 110",
    "140 lee: resolved disk #1 since 110",
  ]
}

// At 50 disk is idle, and an advance would forget it, which would put it after fan.
test "a restart doesn't change which alert gets which id" {
  var caller = Caller(Rule { ..rota(), flap: Flap { clears: 2, window: 20s, calm: 1m } })
  caller.fire("disk", 0s)
  caller.clear("disk", 10s)
  expect caller.heard_by(10s).size == 2
  caller.advance(50s)
  if each(false, true) { caller.restart() }
  _ = caller.heard_by(50s)
  for alert in ["fan", "disk"] { caller.fire(alert, 60s) }
  expect caller.heard_by(60s) == ["60 ann: announced disk #2 since 60, announced fan #3 since 60"]
}

test "a manager can be restored at the end of time, and before 1970" {
  time = each(Duration.from_seconds(Int.max_value()), -1h - 1us)
  var caller = Caller.of(Manager.new([Rule { ..rota(), pending: 1m }], at(time)))
  caller.fire("disk", time)
  caller.advance(time)
  (data, due) = (caller.save(), caller.next_due())
  caller.restart()
  expect caller.save() == data and caller.next_due() == due
}

// The first version that could save wrote this at 50, under the rota with a pending period of 10, a
// group wait of 30 and a calm of 60. disk is firing, fan flapping, pump clear and link pending.
const first_save = """
  iOQPgx0vJwAyRrK6s1i40vsAYKEJ3zDfN3dEm0qkdw6yUd6D5gjxQ2FsbKECp2ZR3hsA4fUFYUNsZWVgG4DDyQGDxQevFucx
  AhsAypo7GwCHkwMbAMLrC2FDYW5uGoCWmGADG4Dw+gJogeFYoQLfMJSRRG5hbWVEZGlza4NyB9VKjsWDxQerHHjoQBqAlpjA
  AiOFOivYXUR8GJ6q5xsAWmICAQBhQ2FubgDggeFYoQLfMJSRRG5hbWVDZmFug3IH1UqOxYPFB6sceOjqAkCccQLAIJACG4De
  gALBiFyDyDHnMVepG8AgkAIbAIeTAwCFOivYXUR8GJ6q5xsAWmICAgBhQ2FubgDggeFYoQLfMJSRRG5hbWVEcHVtcINyB9VK
  jsWDxQerHHjo6gFApa4CG0ClrgLATE6FOivYXUR8GJ6q5xsAWmICAwBhQ2FubgDggeFYoQLfMJSRRG5hbWVEbGlua4NyB9VK
  jsWDxQerHHjoQBuA8PoCwIPm4OAbAIeTA2D/bS0b
  """

test "what an earlier version saved carries on" {
  var caller = Caller.of(restore(codec.from_base64(first_save) else panic("it's base64")))
  expect caller.heard_by(140s) == [
    "75 ann: resolved pump #3 since 45, announced link #4 since 60",
    "133 ann: resolved fan #2 since 103",
    "140 lee: escalated disk #1 level 1 since 10",
  ]
}
