import alerts { Flap, Inhibition, Rule }
import ./caller { Caller, grouped }
import ./helpers { Desk, matching }

fn mutes(source: Str, target: Str, take equal: List<Text> = []) -> Inhibition {
  Inhibition { source: matching(source), target: matching(target), equal }
}

fn desk_with(take inhibitions: List<Inhibition>, firing: [Str]) -> Desk {
  var desk = Desk([Rule { name: "all", notify: ["ann"] }], inhibitions)
  for alert in firing { desk.fire(alert, 0m) }
  desk
}

test "a source mutes the targets that agree with it, until it clears" {
  firing = ["door site=oslo", "power site=oslo", "fan site=rome"]
  var desk = desk_with([mutes("power", "", ["site"])], firing)
  expect desk.advance(0m) == ["ann: announced power #1, announced fan #2"]
  desk.clear("power site=oslo", 5m)
  expect desk.advance(5m) == ["ann: announced door #3, resolved power #1"]
}

test "lacking the same label isn't agreeing on it" {
  var desk = desk_with([mutes("power", "fan", ["site"])], ["power", "fan"])
  expect desk.advance(0m) == ["ann: announced power #1, announced fan #2"]
}

test "a source and its target have to agree on every equal label" {
  other = each("site=oslo rack=2", "site=rome rack=1", "site=oslo", "rack=1")
  firing = ["power site=oslo rack=1", "fan site=oslo rack=1", "door {other}"]
  var desk = desk_with([mutes("power", "", ["site", "rack"])], firing.map(alert => alert[..]))
  expect desk.advance(0m) == ["ann: announced power #1, announced door #2"]
}

test "lacking just one of the equal labels is enough to be heard" {
  place = each("site=oslo", "rack=1")
  var desk = desk_with([mutes("power", "fan", ["site", "rack"])], ["power {place}", "fan {place}"])
  expect desk.advance(0m) == ["ann: announced power #1, announced fan #2"]
}

test "a source inhibits after its pending period, and all through a flap" {
  flap = Flap { clears: 1, window: 1h, calm: 10m }
  rules: List<Rule<Text>> = [
    Rule { name: "power", matchers: matching("power"), pending: 5m, flap, notify: ["bo"] },
    Rule { name: "rest", notify: ["ann"] },
  ]

  var desk = Desk(rules, [mutes("power", "fan")])
  for alert in ["power", "fan"] { desk.fire(alert, 0m) }
  expect desk.advance(0m) == ["ann: announced fan #1"]
  desk.clear("fan", 5m)
  expect desk.advance(5m) == ["bo: announced power #2"]
  desk.clear("power", 6m)
  expect desk.advance(6m) == [] and desk.next_due() == 16m
  expect desk.advance(16m) == ["bo: resolved power #2", "ann: resolved fan #1"]
}

test "firing again while inhibited continues the episode" {
  var desk = desk_with([mutes("power", "fan")], ["fan"])
  expect desk.advance(0m) == ["ann: announced fan #1"]
  desk.fire("power", 1m)
  desk.clear("fan", 2m)
  expect desk.advance(2m) == ["ann: announced power #2"]
  desk.fire("fan", 3m)
  desk.clear("power", 4m)
  expect desk.advance(4m) == ["ann: resolved power #2"]
}

test "a source that is itself muted still inhibits" {
  var desk = desk_with([mutes("a", "b"), mutes("b", "c")], ["a", "b", "c"])
  desk.silence("a", 0m, 1h, 0m)
  expect desk.advance(0m) == []
  expect desk.advance(1h) == ["ann: announced a #1"]
}

test "a circle is heard, and still mutes what is outside it" {
  circle = [mutes("a", "b"), mutes("b", "c"), mutes("c", "a"), mutes("c", "d")]
  var desk = desk_with(circle.list(), ["a", "b", "c", "d"])
  expect desk.advance(0m) == ["ann: announced a #1, announced b #2, announced c #3"]
}

test "a circle in the rules is no circle until all of it fires" {
  var desk = desk_with([mutes("a", "b"), mutes("b", "c"), mutes("c", "a")], ["a", "b"])
  expect desk.advance(0m) == ["ann: announced a #1"]
}

test "a circle can be muted from outside" {
  var desk = desk_with([mutes("a", "b"), mutes("b", "a"), mutes("c", "a")], ["a", "b", "c"])
  expect desk.advance(0m) == ["ann: announced b #1, announced c #2"]
}

test "a circle doesn't hold back the resolution of one of its own" {
  var desk = desk_with([mutes("a", "b"), mutes("b", "a")], ["a", "b"])
  expect desk.advance(0m) == ["ann: announced a #1, announced b #2"]
  desk.clear("b", 1m)
  expect desk.advance(1m) == ["ann: resolved b #2"]
}

test "a cleared alert completes a circle for as long as its resolution is held" {
  var desk = desk_with([mutes("a", "b"), mutes("b", "c"), mutes("c", "a")], ["c"])
  expect desk.advance(0m) == ["ann: announced c #1"]
  desk.silence("c", 0m, 9h, 0m)
  desk.clear("c", 1m)
  for alert in ["a", "b"] { desk.fire(alert, 5h) }
  expect desk.advance(5h) == ["ann: announced a #2, announced b #3"]
}

// Returns what's heard up to `end`, while a disk fires and three hosts' power alerts take turns to
// fire for 20 s each. The caller advances whenever asked, after the other calls of that second.
fn behind_blips(take rule: Rule<Text>, end: Int, take equal: List<Text> = []) -> List<Text> {
  var caller = Caller(rule, [mutes("kind=power", "disk", equal)])
  caller.fire("disk host=a", 0s)
  sources = ["b", "c", "d"].map(host => "{host}_power host={host} kind=power")
  var heard = List<Text>()
  for second in 0..=end {
    if second % 20 == 0 {
      caller.clear(sources[(second / 20 + 2) % 3], second * 1s)
      caller.fire(sources[second / 20 % 3], second * 1s)
    }

    heard += caller.heard_by(second * 1s)
  }

  heard
}

test "sources that take turns to blip hide a steady fault, and are never announced" {
  expect behind_blips(grouped(), 3600) == []
}

test "each of README.md's settings has somebody hear of the blips, or of the fault behind them" {
  rule = grouped()
  expect behind_blips(Rule { ..rule, flap: Flap { clears: 3, window: 1800s, calm: 600s } }, 150)
    == ["150 ann: announced b_power #1 since 120 flapping, announced c_power #2 since 140"]
  expect behind_blips(Rule { ..rule, group_wait: 19s }, 19)
    == ["19 ann: announced b_power #1 since 0"]
  expect behind_blips(Rule { ..rule, pending: 21s }, 51) == ["51 ann: announced disk #1 since 21"]
  expect behind_blips(rule, 30, ["host"])
    == ["30 ann: announced disk #1 since 0, announced c_power #2 since 20"]
}
