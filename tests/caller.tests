// A caller who advances whenever asked, after the other calls of that time, and logs who heard
// what. The log's times are in seconds.

import alerts { Escalation, Inhibition, Manager, Matcher, Notice, Rule, SilenceId }
import ./helpers { Desk, at, headline, labels, matching, name_of }

// Tells ann, escalates to lee after 100, and then reminds every 200.
pub fn rota() -> Rule<Text> {
  Rule {
    name: "all",
    notify: ["ann"],
    escalations: [Escalation { after: 100s, notify: ["lee"] }],
    remind_every: 200s,
  }
}

// The rota, with a group wait of 30.
pub fn grouped() -> Rule<Text> { Rule { ..rota(), group_wait: 30s } }

pub type Caller {
  desk: Desk,
  pub restarts_after_each_call: Bool = false,
  late_until: Duration? = none,
  log: List<Text> = [],
}

pub fn Caller.new(
  take rule: Rule<Text> = rota(),
  take inhibitions: List<Inhibition> = [],
) -> Caller {
  Caller { desk: Desk([rule], inhibitions) }
}

pub fn Caller.of(take manager: Manager<Text>) -> Caller { Caller { desk: Desk { manager } } }

// Returns a caller whose alert fired at 0, and has just been announced to ann. The test is run both
// with and without a restart after each call.
pub fn announced(
  alert: Str,
  rule: Rule<Text> = grouped(),
  take inhibitions: List<Inhibition> = [],
) -> Caller {
  var caller = Caller(rule, inhibitions)
  caller.restarts_after_each_call = each(false, true)
  caller.fire(alert, 0s)
  time = rule.pending + rule.group_wait
  expect caller.heard_by(time)
    == ["{time / 1s} ann: announced {name_of(labels(alert))} #1 since {rule.pending / 1s}"]
  caller
}

// Returns its desk, for a test that makes each advance itself from here on.
pub fn Caller.by_hand(take self) -> Desk { @desk }

pub fn Caller.now(self) -> Duration { @desk.manager.now - at(0s) }

pub fn Caller.next_due(self) -> Duration? { @desk.next_due() }

// Every call on the manager goes through here.
fn Caller.call<T: Owned, E>(edit self, act: fn(edit Desk) -> T fails E) -> T fails E {
  answer = act(edit @desk)
  if @restarts_after_each_call { @restart() }
  answer
}

// Advances now, whether or not it was asked to.
pub fn Caller.advance(edit self, time: Duration) {
  for notification in @call((edit desk) => desk.manager.advance(at(time))) {
    @log.push(
      "{time / 1s} {notification.recipient}: {notification.notices.map(describe).join(", ")}"
    )
  }
}

pub fn Caller.save(self) -> List<u8> { @desk.manager.save(name => name) }

pub fn restore(data: [u8]) -> Manager<Text> { Manager<Text>.restore(data, name => name) }

pub fn Caller.restart(edit self) {
  @desk.manager = restore(@save()) catch e { panic("its own save was refused: {e}") }
}

// Restarts, and reads one saved name as another.
pub fn Caller.restart_reading(edit self, leaver: Str, successor: Text) {
  @desk.manager =
    Manager<Text>.restore(@save(), name => if name == leaver { successor } else { name })
}

// Puts off until then any advance that it's asked for sooner. Its other calls go on.
pub fn Caller.fall_behind(edit self, until: Duration) { @late_until = until }

fn Caller.next_advance(self) -> Duration? {
  due = try @next_due()
  max(due, @late_until else due)
}

// Makes each advance that comes before `time`.
fn Caller.wait_until(edit self, time: Duration) {
  while @next_advance() is some(next) and next < time { @advance(next) }
}

pub fn Caller.fire(edit self, alert: Str, time: Duration) {
  @wait_until(time)
  @call((edit desk) => desk.fire(alert, time))
}

pub fn Caller.clear(edit self, alert: Str, time: Duration) {
  @wait_until(time)
  @call((edit desk) => desk.clear(alert, time))
}

pub fn Caller.retire(edit self, alerts: Str, time: Duration) -> Int {
  @retire_by(matching(alerts), time)
}

pub fn Caller.retire_by(edit self, matchers: [Matcher], time: Duration) -> Int {
  @wait_until(time)
  @call((edit desk) => desk.manager.retire(matchers, at(time)))
}

pub fn Caller.acknowledge(edit self, episode: Int, time: Duration) -> Bool {
  @wait_until(time)
  @call((edit desk) => desk.acknowledge(episode))
}

pub fn Caller.silence(
  edit self,
  alerts: Str,
  starts: Duration,
  ends: Duration,
  time: Duration,
) -> ignorable SilenceId {
  @wait_until(time)
  @call((edit desk) => desk.silence(alerts, starts, ends, time))
}

pub fn Caller.lift(edit self, id: SilenceId, time: Duration) -> Bool {
  @wait_until(time)
  @call((edit desk) => desk.manager.lift(id, at(time)))
}

pub fn Caller.change(
  edit self,
  rules: List<Rule<Text>>,
  time: Duration,
  inhibitions: List<Inhibition> = [],
) {
  @wait_until(time)
  @call((edit desk) => desk.manager.replace_rules(rules, inhibitions, at(time)))
}

// Returns what was heard since the last time that this was asked, up to and including `time`.
pub fn Caller.heard_by(edit self, time: Duration) -> List<Text> {
  @wait_until(time + 1us)
  replace(edit @log, [])
}

// As in "reminded disk #1 level 1 since 0 flapping".
fn describe(notice: Notice) -> Text {
  var text = headline(notice)
  if notice.level > 0 { text.add(" level {notice.level}") }
  text.add(" since {(notice.since - at(0s)) / 1s}")
  if notice.is_flapping { text.add(" flapping") }
  if notice.is_retired { text.add(" retired") }
  text
}
