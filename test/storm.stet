// Runs storms of 100,000 alerts through the built package, checks the counts and prints the times.
import alerts { Escalation, Flap, Inhibition, Labels, Manager, Matcher, Rule }

const size = 100_000
const start = Moment.epoch()

fn timed<E>(what: Str, expected: Int, work: fn() -> Int fails E) fails E {
  began = Clock.monotonic()
  count = work()
  Console.print("  {what}: {(Clock.monotonic() - began).ms()} ms")
  if count != expected { panic("{what} gave {count}, and not {expected}") }
}

fn count_notices(edit manager: Manager<Text>, time: Duration) -> Int {
  manager.advance(start + time).sum(notification => notification.notices.size)
}

// Saves and restores a manager whose episodes have escalated, and hands them over to a new rule.
fn restart_with(
  manager: Manager<Text>,
  rule: Rule<Text>,
  inhibitions: List<Inhibition>,
  heard: Int,
) {
  var data = List<u8>(), restored = Manager<Text>.new([], start)
  timed("save", 0, () => {
    data = manager.save(name => name)
    0
  })

  timed("restore {data.size / 1000} KB", 0, () => {
    restored = Manager<Text>.restore(data, name => name)
    0
  })

  timed("replace the rules", 0, () => {
    restored.replace_rules([rule], inhibitions, start + 12m)
    0
  })

  timed("hand over", heard, () => count_notices(edit restored, 12m))
}

// Retires one host, and then all the others, of a manager whose episodes have escalated.
fn retire_all(take manager: Manager<Text>, heard: Int) {
  timed("retire one host", 2, () => manager.retire([Matcher.equals("host", "host7")], start + 12m))
  timed("retire the rest", size - 2, () => manager.retire([], start + 12m))
  timed("resolve the retired, to two people", 2 * heard, () => count_notices(edit manager, 12m))
}

// `heard` is how many of the alerts aren't inhibited.
fn storm(title: Str, group_by: Str, take inhibitions: List<Inhibition>, heard: Int) {
  Console.print(title)
  rule = Rule<Text> {
    name: "all",
    pending: 1m,
    flap: Flap { clears: 3, window: 1h, calm: 10m },
    group_by: [group_by],
    notify: ["ann"],
    escalations: [Escalation { after: 10m, notify: ["bo"] }],
  }

  var manager = Manager.new([rule], start, inhibitions)
  for n in 0..100 {
    _ = manager.silence([Matcher.equals("host", "spare{n}")], start, start + 9h, start)
  }

  all = List.filled_by(size, n => {
    Labels.of([("host", "host{n / 2}"), ("kind", if n % 2 == 0 { "down" } else { "slow" })])
  })

  timed("report", 0, () => {
    for labels in all { manager.report(labels, :firing, start) }

    0
  })

  timed("announce", heard, () => count_notices(edit manager, 1m))
  timed("repeat each report, and advance after each", 0, () => {
    var count = 0
    for labels in all {
      manager.report(labels, :firing, start + 2m)
      count += count_notices(edit manager, 2m)
    }

    count
  })

  timed("escalate", heard, () => count_notices(edit manager, 11m))
  restart_with(manager, Rule { ..rule, notify: ["cy"] }, inhibitions, heard)
  retire_all(manager, heard)
  timed(
    "acknowledge",
    heard,
    () => manager.acknowledge(all.filter_map(labels => manager.open_episode(labels))),
  )
  for labels in all { manager.report(labels, :clear, start + 12m) }
  timed("resolve, to two people", 2 * heard, () => count_notices(edit manager, 12m))
}

fn main() {
  (down, slow) = (Matcher.equals("kind", "down"), Matcher.equals("kind", "slow"))
  storm("One group", "site", [], size)
  storm(
    "A group for each host, half inhibited",
    "host",
    [Inhibition { source: [down], target: [slow], equal: ["host"] }],
    size / 2,
  )
  storm("One circle of every alert", "kind", [Inhibition { source: [], target: [] }], size)
}
