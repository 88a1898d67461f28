// What a caller can't see. The other tests are in tests/.

import crc
import ./src/signal { Hold }

test "an alert is forgotten once it's resolved and its clears no longer count" {
  start = Moment.epoch()
  flap = Flap { clears: 2, window: 10m, calm: 5m }
  var manager = Manager.new([Rule<Text> { name: "all", flap, notify: ["ann"] }], start)
  (disk, fan) = (Labels.of([("name", "disk")]), Labels.of([("name", "fan")]))
  manager.report(fan, :clear, start)
  for report in [Report.firing, :clear] {
    manager.report(disk, report, start)
    expect manager.advance(start).size == 1 and manager.alerts.keys() == [disk]
  }

  manager.report(fan, :firing, start + 10m)
  expect manager.advance(start + 10m).size == 1 and manager.alerts.keys() == [fan]
}

test "an alert that can't flap is forgotten with its resolution" {
  start = Moment.epoch()
  var manager = Manager.new([Rule<Text> { name: "all", notify: ["ann"] }], start)
  for report in [Report.firing, :clear] {
    manager.report(Labels.of([("name", "disk")]), report, start)
    expect manager.advance(start).size == 1
  }

  expect manager.alerts.is_empty()
}

test "an alert that was never announced is forgotten once its break is no longer short" {
  start = Moment.epoch()
  var manager = Manager.new([Rule<Text> { name: "all", group_wait: 30s, notify: ["ann"] }], start)
  disk = Labels.of([("name", "disk")])
  manager.report(disk, :firing, start)
  manager.report(disk, :clear, start + 10s)
  expect manager.advance(start + 40s - 1us).is_empty() and manager.alerts.keys() == [disk]
  expect manager.next_due == start + 40s
  expect manager.advance(start + 40s).is_empty()
  expect manager.alerts.is_empty() and manager.next_due is none
}

fn second(n: Int) -> Moment { Moment.epoch() + n * 1s }

fn named(name: Str) -> Labels { Labels.of([("name", name)]) }

test "a retired alert is forgotten at the next advance, whether or not it was announced" {
  flap = Flap { clears: 2, window: 10m, calm: 5m }
  rule = Rule<Text> { name: "all", flap, group_wait: 30s, notify: ["ann"] }
  var manager = Manager.new([rule], second(0))
  for report in [Report.firing, :clear, :firing] {
    manager.report(named("disk"), report, second(0))
  }

  now = second(each(10, 30))
  _ = manager.advance(now)
  expect manager.retire([], now) == 1
  _ = manager.advance(now)
  expect manager.alerts.is_empty() and manager.next_due is none
}

// Returns what's saved at 50. disk is episode 1, and acknowledged. fan is episode 2, and flapping.
// pump is silenced, and link is pending.
fn sample() -> Saved {
  rule = Rule<Text> {
    name: "all",
    matchers: [Matcher { label: "name", condition: :present }],
    pending: 10s,
    flap: Flap { clears: 2, window: 1h, calm: 1m },
    notify: ["ann"],
    escalations: [Escalation { after: 100s, notify: ["lee"] }],
  }

  var manager = Manager.new([rule], second(0))
  for name in ["pump", "spare"] {
    _ = manager.silence([Matcher.equals("name", name)], second(0), second(200), second(0))
  }

  for name in ["disk", "fan", "pump"] { manager.report(named(name), :firing, second(0)) }
  _ = manager.advance(second(10))
  _ = manager.acknowledge([EpisodeId(1)])
  for time in [20, 30] {
    manager.report(named("fan"), :clear, second(time))
    manager.report(named("fan"), :firing, second(time + 1))
  }

  manager.report(named("link"), :firing, second(50))
  _ = manager.advance(second(50))
  Saved.decode(manager.save(name => name)) else panic("it was just saved")
}

fn restore_text(data: [u8]) -> Manager<Text> { Manager<Text>.restore(data, name => name) }

type Contradiction =
  | shared_episode_id
  | episode_id_to_come
  | count_about_to_overflow
  | shared_silence_id
  | silence_id_to_come
  | empty_silence
  | no_rule
  | told_in_future
  | nobody_told
  | told_twice
  | announced_while_pending
  | announced_and_waiting
  | firing_without_wait
  | firing_in_break
  | wait_in_future
  | pending_in_future
  | clear_in_future
  | clears_out_of_order
  | too_many_clears
  | calm_in_future
  | other_calm
  | retired_with_clears
  | retired_and_waiting
  | due_in_past
  | due_too_late
  | never_due
  | news_overdue
  | pending_period_over

fn Saved.contradict(edit self, how: Contradiction) {
  var fan = copy @alerts[named("fan")]
  var pump = copy @alerts[named("pump")]
  var link = copy @alerts[named("link")]
  var episode = fan.episode else panic("fan was announced")
  :flapping(hold) = copy fan.signal.phase else panic("fan is flapping")

  // So that each is refused for its own fault, and not for what it does to next_due.
  @next_due = @now
  match how {
    :shared_episode_id => episode.id = EpisodeId(1)
    :episode_id_to_come => @episode_count = 1
    :count_about_to_overflow => @episode_count = Int.max_value()
    :shared_silence_id => @silences[1].id = SilenceId(1)
    :silence_id_to_come => @silence_count = 1
    :empty_silence => @silences[1].starts = second(200)
    :no_rule => @rules.clear()
    :told_in_future => episode.timer_began = second(51)
    :nobody_told => episode.told.clear()
    :told_twice => episode.told.push("ann")
    :announced_while_pending => fan.signal.phase = :pending
    :announced_and_waiting => fan.wait = pump.wait
    :firing_without_wait => pump.wait = none
    :firing_in_break => pump.wait = Wait { began: second(10), break_began: second(10) }
    :wait_in_future => pump.wait = Wait { began: second(51) }
    :pending_in_future => link.signal.since = second(51)
    :clear_in_future => fan.signal.clears[1] = second(51)
    :clears_out_of_order => fan.signal.clears.reverse()
    :too_many_clears => fan.signal.clears.push(second(30))
    :calm_in_future => fan.signal.phase = :flapping(Hold { ..hold, changed_at: second(51) })
    :other_calm => fan.signal.phase = :flapping(Hold { ..hold, calm: 1h })
    :retired_with_clears => fan.signal.phase = :retired
    :retired_and_waiting => {
      pump.signal.phase = :retired
      pump.wait = Wait { began: second(10), break_began: second(10) }
    }
    :due_in_past => @next_due = second(49)
    :due_too_late => @next_due = second(60) + 1us
    :never_due => @next_due = none
    :news_overdue => {
      @silences.clear()
      @next_due = second(60)
    }
    :pending_period_over => {
      link.signal.since = second(40)
      @next_due = second(60)
    }
  }

  fan.episode = episode
  for (name, alert) in [("fan", fan), ("pump", pump), ("link", link)] {
    @alerts[named(name)] = alert
  }
}

test "saved data that contradicts itself is refused" {
  var state = sample()
  expect restore_text(state.encode()).next_due == second(60)
  expect restore_text(Saved { ..state, next_due: state.now }.encode()).next_due == second(50)
  state.contradict(each(Contradiction.all))
  expect restore_text(state.encode()) fails :inconsistent
}

// The checksum would stop each of these, so it's worked out afresh.
test "whatever a byte is changed to, the data is refused or gives a manager that works" {
  data = sample().encode()
  position = each(0..data.size - 4)
  for flipped in [u8(1), 2, 4, 8, 16, 32, 64, 128, 255] {
    var altered = copy data[..data.size - 4]
    altered[position] ^= flipped
    altered.put_be32(crc.crc32(0, altered))
    var manager = restore_text(altered) catch _ { continue }
    for key in manager.alerts.keys() { manager.report(key, :clear, manager.now) }
    while manager.next_due is some(due) { _ = manager.advance(due) }
    expect manager.alerts.all((_, alert) => alert.episode is none)
    _ = restore_text(manager.save(name => name))
  }
}
