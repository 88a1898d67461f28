// A night at a cold store. It replays what the sensors and the staff did, and prints who was told.
import alerts { Escalation, Flap, Inhibition, Labels, Manager, Matcher, Notification, Rule }

type Staff = night_shift | electrician | supervisor

const midnight = Moment.epoch()

fn cold_store() -> Manager<Staff> {
  is_power = Matcher.equals("alert", "power")
  is_warm = Matcher.equals("alert", "warm")
  rules: List<Rule<Staff>> = [
    Rule { name: "power", matchers: [is_power], notify: [:electrician] },
    Rule {
      name: "freezers",
      matchers: [is_warm],
      pending: 5m,
      flap: Flap { clears: 2, window: 1h, calm: 20m },
      group_by: ["hall"],
      group_wait: 2m,
      notify: [:night_shift],
      escalations: [Escalation { after: 30m, notify: [:supervisor] }],
    },
  ]

  Manager.new(rules, midnight, [
    Inhibition { source: [is_power], target: [is_warm], equal: ["hall"] },
  ])
}

fn freezer(hall: Str, unit: Str) -> Labels {
  Labels.of([("alert", "warm"), ("hall", hall), ("unit", unit)])
}

fn clock(at: Moment) -> Text {
  minutes = (at - midnight) / 1m
  "{(minutes / 60).zero_pad(2)}:{(minutes % 60).zero_pad(2)}"
}

fn deliver(notification: Notification<Staff>, now: Moment) {
  Console.print("{clock(now)}     -> {notification.recipient}, about {notification.rule}")
  for notice in notification.notices {
    Console.print("             {notice.event}: {notice.labels}")
  }
}

// Delivers all that falls due before `time`, as a real program would between its sleeps, and then
// says what happens at that time.
fn reach(edit manager: Manager<Staff>, time: Duration, story: Str) -> Moment {
  now = midnight + time
  while manager.next_due is some(due) and due < now {
    for notification in manager.advance(due) { deliver(notification, due) }
  }

  Console.print("{clock(now)} {story}")
  now
}

fn main() {
  var manager = cold_store()
  (one, two, three) = (freezer("east", "1"), freezer("east", "2"), freezer("west", "3"))
  power = Labels.of([("alert", "power"), ("hall", "west")])

  var now = reach(edit manager, 10m, "Freezer 1 warms up.")
  manager.report(one, :firing, now)
  now = reach(edit manager, 11m, "So does freezer 2, beside it.")
  manager.report(two, :firing, now)

  now = reach(edit manager, 50m, "The supervisor acknowledges both, and silences 2.")
  _ = manager.acknowledge([one, two].filter_map(unit => manager.open_episode(unit)))
  _ = manager.silence([Matcher.equals("unit", "2")], now, now + 1h, now)
  now = reach(edit manager, 60m, "Both are cold again.")
  for unit in [one, two] { manager.report(unit, :clear, now) }

  now = reach(edit manager, 2h, "The west hall loses power, and freezer 3 warms up.")
  for alert in [power, three] { manager.report(alert, :firing, now) }
  now = reach(edit manager, 2h + 20m, "The power is back, but freezer 3 is still warm.")
  manager.report(power, :clear, now)

  for time in [2h + 30m, 2h + 45m, 3h] {
    now = reach(edit manager, time, "Freezer 3 dips below its limit,")
    manager.report(three, :clear, now)
    now = reach(edit manager, time + 3m, "and rises again.")
    manager.report(three, :firing, now)
  }

  now = reach(edit manager, 3h + 5m, "Freezer 3 is cold for good.")
  manager.report(three, :clear, now)
  _ = reach(edit manager, 6h, "Morning.")
}
