// What a break in an alert's firing does to the wait for its announcement.

import alerts { Delay, Flap, Rule }
import random
import ./caller { Caller }

// Returns a caller whose rule tells ann, and never escalates or reminds.
fn waiting(group_wait: Delay = 30s, pending: Delay = 0s, flap: Flap? = none) -> Caller {
  Caller(Rule { name: "all", pending, flap, group_wait, notify: ["ann"] })
}

// Reports that "disk" fires at the first of these times, clears at the next, and so on.
fn Caller.alternate(edit self, times: [Duration]) {
  for turn, time in times {
    if turn % 2 == 0 { @fire("disk", time) } else { @clear("disk", time) }
  }
}

// Returns all that was heard, once `next_due` is none.
fn Caller.finish(edit self) -> List<Text> {
  heard = @heard_by(24h)
  expect @next_due() is none
  heard
}

test "a fault that dips for a second in every 25 is announced when its wait has run" {
  var caller = waiting()
  caller.fire("disk", 0s)
  for round in 1..=8h / 25s {
    caller.clear("disk", round * 25s - 1s)
    caller.fire("disk", round * 25s)
  }

  expect caller.finish() == ["30 ann: announced disk #1 since 25"]
}

test "a wait that ran out during a short break is due as soon as the alert is back" {
  var caller = waiting()
  caller.alternate([0s, 29s, 35s])
  expect caller.next_due() == 35s
  expect caller.finish() == ["35 ann: announced disk #1 since 35"]
}

test "nothing is said of an alert that never comes back" {
  var caller = waiting()
  caller.alternate([0s, 29s])
  expect caller.finish() == []
}

test "a break of the group's wait or longer begins the wait afresh" {
  (back, heard) = each((39s, 39), (40s - 1us, 39), (40s, 70), (41s, 71))
  var caller = waiting()
  caller.alternate([0s, 10s, back])
  expect caller.finish() == ["{heard} ann: announced disk #1 since {back / 1s}"]
}

test "short breaks don't add up to a long one, whether or not the caller advances in between" {
  var prompt = waiting(), late = waiting()
  prompt.alternate([0s, 5s, 25s, 26s, 50s])
  heard = prompt.finish()
  expect heard == ["50 ann: announced disk #1 since 50"]

  late.fall_behind(until: 50s)
  late.alternate([0s, 5s, 25s, 26s, 50s])
  expect late.heard_by(50s) == heard
}

test "the pending period after a short break is still waited out in full" {
  var early = waiting(300s, pending: 60s), late = waiting(300s, pending: 60s)
  early.alternate([0s, 239s, 240s])
  expect early.finish() == ["360 ann: announced disk #1 since 300"]
  late.alternate([0s, 350s, 351s])
  expect late.finish() == ["411 ann: announced disk #1 since 411"]
}

test "a break includes the new pending period, and a blip doesn't interrupt it" {
  (back, heard) =
    each((39s, "49 ann: announced disk #1 since 49"), (40s, "80 ann: announced disk #1 since 50"))
  var caller = waiting(pending: 10s)
  caller.alternate([0s, 20s, 30s, 35s, back])
  expect caller.finish() == [heard]
}

test "a flapping alert's break begins when its calm ends" {
  (back, heard) = each((44s, 44), (45s, 75))
  flap = Flap { clears: 1, window: 1s, calm: 10s }
  var prompt = waiting(flap: flap), late = waiting(flap: flap)
  prompt.alternate([0s, 5s, back])
  expected = "{heard} ann: announced disk #1 since {back / 1s}"
  expect prompt.finish() == [expected]

  late.fall_behind(until: back)
  late.alternate([0s, 5s, back])
  expect late.finish() == [expected]
}

test "the wait runs on through a short break under a silence" {
  var caller = waiting()
  caller.silence("disk", 0s, 115s, 0s)
  caller.alternate([0s, 100s, 110s])
  expect caller.finish() == ["115 ann: announced disk #1 since 110"]
}

test "an alert hurries nobody during a break, and takes its group's news when it's back" {
  var caller = waiting()
  caller.fire("disk", 0s)
  caller.fire("fan", 10s)
  caller.clear("disk", 20s)
  expect caller.heard_by(29s) == []
  caller.advance(30s)
  caller.fire("disk", 35s)
  expect caller.finish() == ["35 ann: announced disk #1 since 35, announced fan #2 since 10"]
}

test "after a resolution, the next announcement has a whole wait of its own" {
  var caller = waiting()
  for alert in ["disk", "fan"] { caller.fire(alert, 0s) }
  caller.clear("fan", 80s)
  caller.clear("disk", 105s)
  caller.fire("disk", 112s)
  expect caller.finish() == [
    "30 ann: announced disk #1 since 0, announced fan #2 since 0",
    "110 ann: resolved disk #1 since 105, resolved fan #2 since 80",
    "142 ann: announced disk #3 since 112",
  ]
}

test "a resolution waits from the latest clear" {
  var caller = waiting()
  caller.alternate([0s, 10s, 20s, 40s, 60s, 61s])
  expect caller.finish()
    == ["30 ann: announced disk #1 since 20", "91 ann: resolved disk #1 since 61"]
}

// Returns the first thing that's heard of a fault that fires for 10 s in every minute.
fn first_news_of_brief_fault(take caller: Caller) -> Text? {
  for minute in 0..60 { caller.alternate([minute * 1m, minute * 1m + 10s]) }
  caller.finish().first()
}

test "a brief fault with long breaks is only heard with a shorter wait, or a flap" {
  flap = Flap { clears: 2, window: 5m, calm: 31s }
  expect first_news_of_brief_fault(waiting()) is none
  expect first_news_of_brief_fault(waiting(9s)) == "9 ann: announced disk #1 since 0"
  expect first_news_of_brief_fault(waiting(flap: flap))
    == "90 ann: announced disk #1 since 60 flapping"
  expect first_news_of_brief_fault(waiting(0s, pending: 11s, flap: flap)) is none
}

test "a pending period as long as the group's wait makes every break a long one" {
  var caller = waiting(pending: 30s)
  for round in 0..60 { caller.alternate([round * 55s, round * 55s + 54s]) }
  expect caller.finish() == []
}

// This knows nothing of how a wait is kept. It lists the seconds at which the alert counts, and
// looks for the first of them that's late enough.
test "no run of short breaks puts off an announcement" {
  var rng = random.new(each(0..500))
  pending = rng.below(4)
  group_wait = pending + 1 + rng.below(30)
  muted_until = rng.below(2) * rng.below(90)
  var caller = waiting(group_wait * 1s, pending * 1s)
  if muted_until > 0 { caller.silence("disk", 0s, muted_until * 1s, 0s) }

  var counts_at = List<Int>(), time = 0
  while time < 300 {
    caller.fire("disk", time * 1s)
    clears = time + pending + 1 + rng.below(group_wait)
    for second in time + pending..clears { counts_at.push(second) }
    caller.clear("disk", clears * 1s)
    time = clears + rng.below(group_wait - pending)
  }

  due = counts_at.first_where(second => second >= max(counts_at[0] + group_wait, muted_until))
    else panic("the run is too short")
  heard = caller.finish().map(line => copy line.cut_text(" since").0)
  last_clear = counts_at[counts_at.size - 1] + 1
  expect heard
    == ["{due} ann: announced disk #1", "{last_clear + group_wait} ann: resolved disk #1"]
}
