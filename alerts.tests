// What a caller can't see. The other tests are in tests/.

test "an alert is forgotten once it's resolved and its clears no longer count" {
  start = Moment.epoch()
  flap = Flap { clears: 2, window: 10m, calm: 5m }
  var manager = Manager.new([Rule<Text> { name: "all", flap, notify: ["ann"] }], start)
  (disk, fan) = (Labels.of([("name", "disk")]), Labels.of([("name", "fan")]))
  manager.report(fan, :clear, start)
  for report in [Report.firing, :clear] {
    manager.report(disk, report, start)
    expect manager.advance(start).size == 1 and manager.alerts.keys() == [disk]
  }

  manager.report(fan, :firing, start + 10m)
  expect manager.advance(start + 10m).size == 1 and manager.alerts.keys() == [fan]
}

test "an alert that can't flap is forgotten with its resolution" {
  start = Moment.epoch()
  var manager = Manager.new([Rule<Text> { name: "all", notify: ["ann"] }], start)
  for report in [Report.firing, :clear] {
    manager.report(Labels.of([("name", "disk")]), report, start)
    expect manager.advance(start).size == 1
  }

  expect manager.alerts.is_empty()
}

test "an alert that was never announced is forgotten once its break is no longer short" {
  start = Moment.epoch()
  var manager = Manager.new([Rule<Text> { name: "all", group_wait: 30s, notify: ["ann"] }], start)
  disk = Labels.of([("name", "disk")])
  manager.report(disk, :firing, start)
  manager.report(disk, :clear, start + 10s)
  expect manager.advance(start + 40s - 1us).is_empty() and manager.alerts.keys() == [disk]
  expect manager.next_due == start + 40s
  expect manager.advance(start + 40s).is_empty()
  expect manager.alerts.is_empty() and manager.next_due is none
}
