// Lets a test write times as the time since the start, and labels and notifications as text.

import alerts {
  EpisodeId, Inhibition, Labels, Manager, Matcher, Notice, Notification, Rule, SilenceId,
}

pub fn at(elapsed: Duration) -> Moment { Moment.epoch() + elapsed }

// Reads labels such as "host=a site=oslo". A word by itself is the label "name".
pub fn labels(text: Str) -> Labels {
  pairs = text.words().map(word => match word.cut('=') {
    (name, some(value)) => (name, value)
    (value, none) => ("name", value)
  })

  Labels.of(pairs) catch e { panic("{e}") }
}

// What the logs call an alert.
pub fn name_of(alert: Labels) -> Text { alert.get("name") else alert.get("kind") else "?" }

pub fn matching(text: Str) -> List<Matcher> {
  labels(text).all.map(label => Matcher.equals(label.name, label.value))
}

pub type Desk { pub manager: Manager<Text> }

pub fn Desk.new(take rules: List<Rule<Text>>, take inhibitions: List<Inhibition> = []) -> Desk {
  Desk { manager: Manager.new(rules, at(0s), inhibitions) }
}

pub fn Desk.fire(edit self, alert: Str, time: Duration) {
  @manager.report(labels(alert), :firing, at(time))
}

pub fn Desk.clear(edit self, alert: Str, time: Duration) {
  @manager.report(labels(alert), :clear, at(time))
}

pub fn Desk.acknowledge(edit self, episode: Int) -> Bool {
  @manager.acknowledge([EpisodeId(episode)]) == 1
}

pub fn Desk.silence(
  edit self,
  alerts: Str,
  starts: Duration,
  ends: Duration,
  time: Duration,
) -> ignorable SilenceId {
  @manager.silence(matching(alerts), at(starts), at(ends), at(time))
}

// Returns a line for each notification, such as "ann: announced disk #1".
pub fn Desk.advance(edit self, time: Duration) -> List<Text> {
  @manager.advance(at(time)).map(describe)
}

pub fn Desk.next_due(self) -> Duration? { (try @manager.next_due) - at(0s) }

fn describe(notification: Notification<Text>) -> Text {
  "{notification.recipient}: {notification.notices.map(headline).join(", ")}"
}

// As in "announced disk #1".
pub fn headline(notice: Notice) -> Text {
  "{notice.event.name} {name_of(notice.labels)} #{Int(notice.episode)}"
}
