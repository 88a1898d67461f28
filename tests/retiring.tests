// Retiring the alerts of equipment that's gone.

import alerts { Flap, Inhibition, Matcher, NoRule, Rule, TimeWentBack }
import ./caller { Caller, announced, grouped }
import ./helpers { at, labels, matching }

const a_disk = "a_disk host=a kind=disk"
const a_fan = "a_fan host=a kind=fan"
const a_power = "a_power host=a kind=power"
const b_disk = "b_disk host=b kind=disk"
const flap = Flap { clears: 2, window: 1000s, calm: 300s }

// Returns a caller who announced a's disk at 30. It has been flapping since it cleared at 50.
fn flapping() -> Caller {
  var caller = announced(a_disk, Rule { ..grouped(), flap })
  caller.clear(a_disk, 40s)
  caller.fire(a_disk, 45s)
  caller.clear(a_disk, 50s)
  caller
}

test "a retired host's alerts are resolved at once, and other hosts' go on" {
  var caller = Caller(grouped())
  for alert in [a_disk, a_fan, b_disk] { caller.fire(alert, 0s) }
  expect caller.retire("host=a", 150s) == 2
  expect caller.retire("host=a", 160s) == 0

  resolutions =
    "resolved a_disk #1 level 1 since 150 retired, " + "resolved a_fan #2 level 1 since 150 retired"
  expect caller.heard_by(330s) == [
    "30 ann: announced a_disk #1 since 0, announced a_fan #2 since 0, announced b_disk #3 since 0",
    "130 lee: escalated a_disk #1 level 1 since 0, escalated a_fan #2 level 1 since 0, "
      + "escalated b_disk #3 level 1 since 0",
    "150 ann: {resolutions}",
    "150 lee: {resolutions}",
    "330 ann: reminded b_disk #3 level 1 since 0",
    "330 lee: reminded b_disk #3 level 1 since 0",
  ]
}

test "retiring ends a pending period, and the wait for an announcement" {
  var caller = Caller(Rule { ..grouped(), pending: 10s })
  caller.fire(a_disk, 0s)
  caller.fire(a_fan, 15s)
  expect caller.retire("host=a", 20s) == 2

  // An advance forgets both alerts, so it's tried without one too.
  if each(false, true) { caller.fall_behind(until: 25s) }
  caller.fire(a_disk, 25s)
  expect caller.heard_by(100s) == ["65 ann: announced a_disk #1 since 35"]
}

test "retiring ends a flap, and leaves no clear to count toward another" {
  var caller = flapping()
  expect caller.retire("host=a", 60s) == 1
  caller.fire(a_disk, 70s)
  caller.clear(a_disk, 110s)
  expect caller.heard_by(1h) == [
    "60 ann: resolved a_disk #1 since 60 retired",
    "100 ann: announced a_disk #2 since 70",
    "140 ann: resolved a_disk #2 since 110",
  ]
}

test "a retired alert's resolution takes its group's news with it, and only it is marked" {
  var caller = Caller(grouped())
  for alert in [a_disk, a_fan] { caller.fire(alert, 0s) }
  caller.clear(a_fan, 40s)
  caller.fire(b_disk, 45s)
  expect caller.retire("host=a", 50s) == 1
  expect caller.heard_by(100s) == [
    "30 ann: announced a_disk #1 since 0, announced a_fan #2 since 0",
    "50 ann: resolved a_disk #1 since 50 retired, resolved a_fan #2 since 40, "
      + "announced b_disk #3 since 45",
  ]
}

test "a retired alert inhibits nothing" {
  inhibition = Inhibition { source: matching("kind=power"), target: matching("kind=disk") }
  var caller = Caller(grouped(), [inhibition])
  for alert in [a_power, b_disk] { caller.fire(alert, 0s) }
  expect caller.retire("host=a", 50s) == 1
  expect caller.heard_by(100s) == [
    "30 ann: announced a_power #1 since 0",
    "50 ann: resolved a_power #1 since 50 retired, announced b_disk #2 since 0",
  ]
}

test "an alert stays retired until it's reported as firing" {
  var caller = announced(a_disk)
  expect caller.retire("host=a", 50s) == 1
  match each("a restart", "a clear", "a new rule", "retiring again") {
    "a restart" => caller.restart()
    "a clear" => caller.clear(a_disk, 50s)
    "a new rule" => caller.change([Rule { ..grouped(), flap, notify: ["bo"] }], 50s)
    else => expect caller.retire("host=a", 50s) == 0
  }

  expect caller.heard_by(1h) == ["50 ann: resolved a_disk #1 since 50 retired"]
  expect caller.next_due() is none
}

test "an episode goes on if its retired alert fires before the resolution has gone out" {
  var caller = announced(a_disk)
  expect caller.retire("host=a", 50s) == 1
  caller.fire(a_disk, 50s)
  caller.clear(a_disk, 140s)
  expect caller.heard_by(1h) == [
    "130 lee: escalated a_disk #1 level 1 since 50",
    "170 ann: resolved a_disk #1 level 1 since 140",
    "170 lee: resolved a_disk #1 level 1 since 140",
  ]
}

test "retiring can't go back in time, and takes every alert if it has no matchers" {
  var caller = announced(a_disk)
  caller.advance(50s)
  expect caller.retire("host=a", 49s) fails TimeWentBack { latest: at(50s) }
  expect caller.retire("host=c", 50s) == 0
  expect caller.retire("", 140s) == 1
  expect caller.heard_by(1h) == [
    "130 lee: escalated a_disk #1 level 1 since 0",
    "140 ann: resolved a_disk #1 level 1 since 140 retired",
    "140 lee: resolved a_disk #1 level 1 since 140 retired",
  ]
}

test "a retired alert's resolution waits for a silence, and keeps its mark" {
  var caller = announced(a_disk)
  caller.silence("host=a", 40s, 60s, 30s)
  expect caller.retire("host=a", 50s) == 1
  caller.clear(a_disk, 55s)
  expect caller.heard_by(1h) == ["60 ann: resolved a_disk #1 since 50 retired"]
}

test "a retired alert's resolution waits for an inhibition" {
  inhibition = Inhibition { source: matching("kind=power"), target: matching("kind=disk") }
  var caller = announced(a_disk)
  caller.change([grouped()], 35s, [inhibition])
  caller.fire(a_power, 40s)
  expect caller.retire("kind=disk", 50s) == 1
  caller.clear(a_power, 60s)
  expect caller.heard_by(1h) == ["60 ann: resolved a_disk #1 since 50 retired"]
}

test "the rest of its circle doesn't hold back a retired alert's resolution" {
  var caller = Caller(grouped(), [Inhibition { source: [], target: [] }])
  for alert in [a_disk, b_disk] { caller.fire(alert, 0s) }
  expect caller.retire("host=a", 50s) == 1
  expect caller.heard_by(100s) == [
    "30 ann: announced a_disk #1 since 0, announced b_disk #2 since 0",
    "50 ann: resolved a_disk #1 since 50 retired",
  ]
}

test "an alert whose calm has run out isn't retired, even if the caller hasn't advanced" {
  var caller = flapping()
  expect caller.acknowledge(1, 50s)
  (time, count, heard) = each(
    (349s, 1, "349 ann: resolved a_disk #1 since 349 retired"),
    (350s, 0, "380 ann: resolved a_disk #1 since 350"),
  )
  caller.fall_behind(until: time)
  expect caller.retire("host=a", time) == count
  expect caller.heard_by(1h) == [heard]
}

test "an alert that had already cleared keeps its clears and its wait" {
  var caller = Caller(Rule { ..grouped(), flap })
  caller.fire(a_disk, 0s)
  caller.clear(a_disk, 5s)
  expect caller.retire("host=a", 10s) == 0
  caller.fire(a_disk, 15s)
  caller.clear(a_disk, 20s)
  expect caller.heard_by(100s) == ["30 ann: announced a_disk #1 since 15 flapping"]
}

test "retiring nothing only moves the time on" {
  var caller = announced(a_disk)
  expect caller.retire("host=c", 50s) == 0
  expect caller.now() == 50s and caller.next_due() == 130s
}

test "retiring by none_of takes an alert without the label, unless it has to be present" {
  var caller = Caller(grouped())
  for alert in ["host=a kind=disk", "kind=power"] { caller.fire(alert, 0s) }
  expect caller.heard_by(30s) == ["30 ann: announced disk #1 since 0, announced power #2 since 0"]
  other_hosts = Matcher { label: "host", condition: :none_of(["a", "b"]) }

  var careful = copy caller
  expect caller.retire_by([other_hosts], 50s) == 1
  expect caller.heard_by(130s)
    == ["50 ann: resolved power #2 since 50 retired", "130 lee: escalated disk #1 level 1 since 0"]
  expect careful.retire_by([other_hosts, Matcher { label: "host", condition: :present }], 50s) == 0
  expect careful.heard_by(130s)
    == ["130 lee: escalated disk #1 level 1 since 0, escalated power #2 level 1 since 0"]
}

test "new rules have to match a retired alert until its resolution has gone out" {
  disk = "host=a kind=disk"
  only_b = Rule { ..grouped(), matchers: matching("host=b") }
  var caller = announced(disk)
  silence = caller.silence("host=a", 40s, 9000s, 40s)
  expect caller.retire("host=a", 50s) == 1
  expect caller.change([only_b], 60s) fails NoRule { labels: labels(disk) }
  expect caller.lift(silence, 70s)
  caller.change([only_b], 80s)
  expect caller.heard_by(80s) == ["70 ann: resolved disk #1 since 50 retired"]
}
