// Who hears of an open episode once its rule names other people.

import alerts { Escalation, Rule }
import ./caller { Caller, announced, rota }

fn rota_of(person: Str) -> Rule<Text> { Rule { ..rota(), notify: [person] } }

test "a newcomer is handed the episode, and whoever left gets only its resolution" {
  var caller = announced("disk", rota())
  caller.change([rota_of("bo")], 40s)
  match each("nothing", "the same rule", "a restart") {
    "the same rule" => caller.change([rota_of("bo")], 50s)
    "a restart" => {
      caller.advance(40s)
      caller.advance(50s)
      caller.restart()
    }
    else => {}
  }

  caller.clear("disk", 310s)
  expect caller.heard_by(1h) == [
    "40 bo: handed_over disk #1 since 0",
    "100 lee: escalated disk #1 level 1 since 0",
    "300 bo: reminded disk #1 level 1 since 0",
    "300 lee: reminded disk #1 level 1 since 0",
    "310 ann: resolved disk #1 level 1 since 310",
    "310 bo: resolved disk #1 level 1 since 310",
    "310 lee: resolved disk #1 level 1 since 310",
  ]
}

test "an acknowledged episode isn't handed over" {
  var caller = announced("disk", rota())
  expect caller.heard_by(30s) == [] and caller.acknowledge(1, 30s)
  caller.change([rota_of("bo")], 40s)
  caller.clear("disk", 310s)
  expect caller.heard_by(1h) == ["310 ann: resolved disk #1 since 310"]
}

// Returns a caller for whom bo replaced ann at 40, under a silence.
fn replaced_under_silence(ends: Duration) -> Caller {
  var caller = announced("disk", rota())
  caller.silence("disk", 30s, ends, 0s)
  caller.change([rota_of("bo")], 40s)
  caller
}

test "a handover waits for a mute to lift" {
  var caller = replaced_under_silence(90s)
  if each(false, true) { caller.restart() }
  expect caller.heard_by(100s)
    == ["90 bo: handed_over disk #1 since 0", "100 lee: escalated disk #1 level 1 since 0"]
}

test "newcomers get an escalation that's due in place of a handover" {
  var caller = replaced_under_silence(150s)
  expect caller.heard_by(349s)
    == ["150 lee: escalated disk #1 level 1 since 0", "150 bo: escalated disk #1 level 1 since 0"]
}

test "a newcomer never hears of an alert that cleared before the handover" {
  var caller = replaced_under_silence(90s)
  caller.clear("disk", 60s)
  expect caller.heard_by(1h) == ["90 ann: resolved disk #1 since 60"]
}

test "newcomers get a reminder that's due in place of a handover, and then the resolution" {
  var caller = announced("disk", Rule { ..rota(), escalations: [] })
  caller.change([Rule { ..rota_of("bo"), escalations: [], remind_every: 30s }], 40s)
  caller.clear("disk", 50s)
  expect caller.heard_by(1h) == [
    "40 bo: reminded disk #1 since 0",
    "50 ann: resolved disk #1 since 50",
    "50 bo: resolved disk #1 since 50",
  ]
}

test "only the steps so far have newcomers, and nobody who was told is one" {
  var caller = announced("disk", rota())
  expect caller.heard_by(100s).size == 1
  escalations: List<Escalation<Text>> = [
    Escalation { after: 100s, notify: ["cy", "ann"] },
    Escalation { after: 1h, notify: ["di"] },
  ]
  caller.change([Rule { ..rota_of("lee"), escalations }], 110s)
  caller.change([rota()], 120s)
  expect caller.heard_by(299s) == ["110 cy: handed_over disk #1 level 1 since 0"]
}

test "a handover takes its group's waiting news, and is due when its alert fires again" {
  var caller = announced("disk", rota())
  caller.change([Rule { ..rota(), group_wait: 30s }], 5s)
  caller.clear("disk", 10s)
  caller.fire("fan", 15s)
  caller.change([Rule { ..rota_of("bo"), group_wait: 30s }], 20s)
  caller.fire("disk", 25s)
  expect caller.heard_by(99s) == ["25 bo: handed_over disk #1 since 25, announced fan #2 since 15"]
}
