// How the manager's calls keep its time and its list of alerts.

part of alerts

// What was due earlier is now due at `now`, so that `advance` always accepts `next_due`.
fn Manager.move_to(edit self, now: Moment) {
  proved require now >= @now

  @now = now
  @next_due = @next_due.map(due => max(due, now))
}

// Starts to keep an alert when it first fires.
fn Manager.admit(edit self, labels: Labels, report: Report) fails NoRule {
  claim succeeds == @rules.any(rule => labels.matches(rule.matchers))
  claim identical(self, Manager { ..old self, alerts: @alerts })
  claim every other: Labels {
    other == labels or identical(@alerts.get(other), (old @alerts).get(other))
  }

  claim if fails or report is :clear or (old @alerts).has(labels) {
    identical(@alerts, old @alerts)
  } else {
    @alerts.get(labels) is some(alert) and alert.signal.phase is :clear and alert.episode is none
  }

  if @alerts.has(labels) { return }
  match report {
    :firing => {
      placement = Placement.find(labels, @rules, @inhibitions) else fail NoRule { labels }
      @alerts[labels] = Alert.new(labels, placement, @now)
      proof stays_quiet_throughout(old @alerts, @alerts, @rules, @inhibitions, @silences)
    }

    // There's nothing to keep, so this saves the cost of a group and a role.
    :clear => if not @rules.any(rule => labels.matches(rule.matchers)) { fail NoRule { labels } }
  }
}
