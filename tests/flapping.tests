import alerts { Delay, Flap, Rule }
import random
import ./helpers { Desk, at }

fn flap_desk(pending: Delay = 0s) -> Desk {
  flap = Flap { clears: 2, window: 10m, calm: 5m }
  Desk([Rule { name: "all", pending, flap, notify: ["ann"] }])
}

// Returns a desk whose alert has cleared once, at 1m, and has been announced again.
fn after_one_clear() -> Desk {
  var desk = flap_desk()
  desk.fire("link", 0m)
  expect desk.advance(0m) == ["ann: announced link #1"]
  desk.clear("link", 1m)
  expect desk.advance(1m) == ["ann: resolved link #1"]
  desk.fire("link", 2m)
  expect desk.advance(2m) == ["ann: announced link #2"]
  desk
}

test "a flapping alert is resolved only once it has stayed clear" {
  var desk = after_one_clear()
  for minute in 3..=101 {
    if minute % 2 == 1 { desk.clear("link", minute * 1m) } else { desk.fire("link", minute * 1m) }
    expect desk.advance(minute * 1m) == []
  }

  desk.clear("link", 104m)  // This is no change, so the calm goes on.
  expect desk.advance(106m - 1us) == [] and desk.next_due() == 106m
  expect desk.advance(106m) == ["ann: resolved link #2"]
}

test "a clear counts for less than the window" {
  var inside = after_one_clear(), outside = after_one_clear()
  inside.clear("link", 11m - 1us)
  outside.clear("link", 11m)
  expect inside.advance(11m) == []
  expect outside.advance(11m) == ["ann: resolved link #2"]
}

test "an alert that settles as firing isn't announced again, and then resolves at once" {
  var desk = after_one_clear()
  desk.clear("link", 3m)
  desk.fire("link", 4m)
  expect desk.advance(9m) == []
  desk.clear("link", 20m)
  expect desk.advance(20m) == ["ann: resolved link #2"]
}

test "an alert that began to flap before anyone was told is still announced" {
  var desk = flap_desk()
  for time in [0m, 1m] {
    desk.fire("link", time)
    desk.clear("link", time + 30s)
  }

  [notification] = desk.manager.advance(at(2m)) else panic("expected one notification")
  expect notification.notices.map(notice => (notice.event, notice.is_flapping))
    == [(:announced, true)]
}

test "blips that are shorter than the pending period never add up to an alert" {
  var desk = flap_desk(pending: 1m)
  for minute in 0..60 {
    desk.fire("link", minute * 1m)
    desk.clear("link", minute * 1m + 59s)
    expect desk.advance(minute * 1m + 59s) == []
  }

  expect desk.advance(2h) == []
}

test "it takes exactly the rule's number of clears to flap" {
  clears = each(1..=12)
  flap = Flap { clears, window: 1h, calm: 5m }
  var desk = Desk([Rule { name: "all", flap, notify: ["ann"] }])
  for count in 1..=clears {
    time = count * 1m
    desk.fire("link", time)
    expect desk.advance(time) == ["ann: announced link #{count}"]
    desk.clear("link", time)
    expect desk.advance(time).is_empty() == (count == clears)
  }
}

test "a recent clear still counts after an older one has left the window" {
  flap = Flap { clears: 3, window: 10m, calm: 5m }
  var desk = Desk([Rule { name: "all", flap, notify: ["ann"] }])
  for time in [0m, 8m] {
    desk.fire("link", time)
    desk.clear("link", time)
  }

  // This makes the manager look over its alerts, and forget those that are at rest.
  desk.fire("fan", 11m)
  expect desk.advance(11m) == ["ann: announced fan #1"]
  for time in [12m, 13m] {
    desk.fire("link", time)
    desk.clear("link", time)
  }

  expect desk.advance(13m) == ["ann: announced link #2"]
}

// The model's windows are too short for a flap to calm down and start again within one.
test "an alert flaps exactly when enough of all its clears are recent" {
  var rng = random.new(each(0..100))
  flap = Flap { clears: 1 + rng.below(5), window: (1 + rng.below(30)) * 1m, calm: 3m }
  var desk = Desk([Rule { name: "all", flap, notify: ["ann"] }])
  var clears = List<Duration>(), time = 0m, is_held = false
  for _ in 0..40 {
    desk.fire("link", time)
    _ = desk.advance(time)
    desk.clear("link", time)
    clears.push(time)
    if clears.count(past => time - past < flap.window) >= flap.clears { is_held = true }
    expect desk.advance(time).is_empty() == is_held

    // Another alert makes the manager look over this one, and forget it if it's at rest.
    gap = rng.below(9) * 1m
    time += gap
    desk.fire("fan{clears.size}", time)
    _ = desk.advance(time)
    if gap >= flap.calm { is_held = false }
  }
}

test "a blip counts toward a flap while its episode is still open" {
  var desk = flap_desk(pending: 1m)
  desk.fire("link", 0m)
  expect desk.advance(1m) == ["ann: announced link #1"]
  desk.clear("link", 2m)
  desk.fire("link", 2m)
  desk.clear("link", 2m)
  expect desk.advance(2m) == [] and desk.advance(7m) == ["ann: resolved link #1"]
}
