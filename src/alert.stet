// One alert, and what people have been told of it.

import ./labels { Labels }
import ./rules { Rule }
import ./signal { Signal }

// An episode runs from an alert's announcement to its resolution. A manager never reuses an id.
pub type EpisodeId = distinct Int

pub type Event = announced | resolved

// What a notification says of one alert.
pub data Notice {
  labels: Labels,
  episode: EpisodeId,
  event: Event,
  // When the alert began to count as firing or, for a resolution, as clear.
  since: Moment,
  is_flapping: Bool,
}

pub type Alert {
  pub readonly labels: Labels,
  // The position of its rule in the manager's list.
  pub readonly rule: Size,
  pub readonly signal: Signal,
  pub readonly episode: EpisodeId? = none,
}

pub fn Alert.new<R: Owned>(labels: Labels, rules: [Rule<R>], rule: Size, now: Moment) -> Alert {
  Alert { labels, rule, signal: Signal.new(rules[rule].pending, rules[rule].flap, now) }
}

pub fn Alert.fire(edit self, now: Moment) { @signal.fire(@episode is not none, now) }

pub fn Alert.clear(edit self, now: Moment) { @signal.clear(now) }

pub fn Alert.catch_up(edit self, now: Moment) { @signal.catch_up(now) }

// Returns what people are owed. This isn't queued, so it can't be out of date when it's sent.
pub fn Alert.news(self) -> Event? {
  if @episode is none {
    if @signal.is_firing() { :announced } else { none }
  } else {
    if @signal.is_firing() { none } else { :resolved }
  }
}

// Returns the news, and records that it was told. A new episode takes `unused_id`.
pub fn Alert.tell(edit self, unused_id: EpisodeId) -> Notice? {
  event = try @news()
  episode = @episode else unused_id
  @episode = match event {
    :announced => episode
    :resolved => none
  }

  is_flapping = @signal.phase is :flapping(_)
  Notice { labels: @labels, episode, event, since: @signal.since, is_flapping }
}

// Whether forgetting this alert would make no difference.
pub fn Alert.is_idle(self, now: Moment) -> Bool { @episode is none and @signal.is_at_rest(now) }
