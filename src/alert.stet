// One alert, and what people have been told of it.

import ./labels { Labels }
import ./rules { Rule }
import ./signal { Signal }

// An episode runs from an alert's announcement to its resolution. A manager never reuses an id.
pub type EpisodeId = distinct Int

pub type Event = announced | resolved

// What a notification says of one alert.
pub data Notice {
  labels: Labels,
  episode: EpisodeId,
  event: Event,
  // When the alert began to count as firing or, for a resolution, as clear.
  since: Moment,
  is_flapping: Bool,
}

// The alerts that share notifications. `rule` is a position in the manager's list.
pub data Group { rule: Size, labels: Labels }

pub type Alert {
  pub readonly labels: Labels,
  pub readonly group: Group,
  pub readonly signal: Signal,
  pub readonly episode: EpisodeId? = none,
}

pub fn Alert.new<R: Owned>(
  labels: Labels,
  rule: Rule<R>,
  rule_position: Size,
  now: Moment,
) -> Alert {
  group = Group { rule: rule_position, labels: labels.only(rule.group_by) }
  Alert { labels, group, signal: Signal.new(rule.pending, rule.flap, now) }
}

pub fn Alert.fire(edit self, now: Moment) { @signal.fire(@episode is not none, now) }

pub fn Alert.clear(edit self, now: Moment) { @signal.clear(now) }

pub fn Alert.catch_up(edit self, now: Moment) { @signal.catch_up(now) }

// Returns what people are owed. This isn't queued, so it can't be out of date when it's sent.
pub fn Alert.news(self) -> Event? {
  if @episode is none {
    if @signal.is_firing() { :announced } else { none }
  } else {
    if @signal.is_firing() { none } else { :resolved }
  }
}

// Whether there's news that can't wait any longer for the rest of its group.
pub fn Alert.is_overdue<R: Owned>(self, rule: Rule<R>, now: Moment) -> Bool {
  @news() is not none and now - @signal.since >= rule.group_wait
}

// Returns the first time after `now` at which this alert may need attention.
pub fn Alert.next_due<R: Owned>(self, rule: Rule<R>, now: Moment) -> Moment? {
  var due = upcoming(none, @signal.next_change(), now)
  if @news() is not none { due = upcoming(due, @signal.since + rule.group_wait, now) }
  due
}

// Returns `candidate` if it's after `now` and before `due`, and otherwise `due`.
pub fn upcoming(due: Moment?, candidate: Moment?, now: Moment) -> Moment? {
  at = candidate else return due
  if at <= now { due } else { min(at, due else at) }
}

// Returns the news, and records that it was told. A new episode takes `unused_id`.
pub fn Alert.tell(edit self, unused_id: EpisodeId) -> Notice? {
  event = try @news()
  episode = @episode else unused_id
  @episode = match event {
    :announced => episode
    :resolved => none
  }

  is_flapping = @signal.phase is :flapping(_)
  Notice { labels: @labels, episode, event, since: @signal.since, is_flapping }
}

// Whether forgetting this alert would make no difference.
pub fn Alert.is_idle(self, now: Moment) -> Bool { @episode is none and @signal.is_at_rest(now) }
