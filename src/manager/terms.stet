// The words that the manager's claims use. They follow README.md, and never run.

part of alerts

type Alerts<R: Owned> = Map<Labels, Alert<R>>

spec fn Manager.rule_for(self, labels: Labels) -> Rule<R>? {
  @rules[try @rules.find_where(rule => labels.matches(rule.matchers))]
}

spec fn episode_of<R: Owned>(alerts: Alerts<R>, labels: Labels) -> Episode<R>? {
  (try alerts.get(labels)).episode
}

// Whether a person has heard of an alert's open episode.
spec fn was_told<R: Owned + Copy + Equal>(alerts: Alerts<R>, labels: Labels, person: R) -> Bool {
  knows_of(episode_of(alerts, labels), person)
}

// Whether an alert counts as firing at `at`, if nothing more is reported.
spec fn is_firing<R: Owned>(alerts: Alerts<R>, labels: Labels, at: Moment) -> Bool {
  alerts.get(labels) is some(alert) and alert.signal.will_fire(at)
}

// Whether a flap holds an alert as firing at `at`, if nothing more is reported.
spec fn is_flapping<R: Owned>(alerts: Alerts<R>, labels: Labels, at: Moment) -> Bool {
  alerts.get(labels) is some(alert) and alert.signal.is_held(at)
}

// How many of an alert's clears count toward a flap at `at`, up to as many as it takes.
spec fn recent_clears<R: Owned>(alerts: Alerts<R>, labels: Labels, at: Moment) -> Int {
  if alerts.get(labels) is some(alert) { alert.signal.recent_clears(at) } else { 0 }
}

// The wait for an alert's announcement that's running at `at`, if nothing more is reported.
spec fn wait_of<R: Owned>(alerts: Alerts<R>, labels: Labels, at: Moment) -> Wait? {
  (try alerts.get(labels)).wait_at(at)
}

spec fn counts_alike<R: Owned>(
  alerts: Alerts<R>,
  was: Alerts<R>,
  labels: Labels,
  at: Moment,
) -> Bool {
  is_firing(alerts, labels, at) == is_firing(was, labels, at)
    and is_flapping(alerts, labels, at) == is_flapping(was, labels, at)
    and recent_clears(alerts, labels, at) == recent_clears(was, labels, at)
}

// Whether an alert is reported as firing, counts as firing at `at` or has an open episode.
spec fn is_live<R: Owned>(alerts: Alerts<R>, labels: Labels, at: Moment) -> Bool {
  is_in_play(alerts, labels, at)
    or (alerts.get(labels) is some(alert) and alert.signal.is_reported_firing())
}

// When an alert was retired, if it still is.
spec fn retired_at<R: Owned>(alerts: Alerts<R>, labels: Labels) -> Moment? {
  (try alerts.get(labels)).signal.retired_at()
}

// Whether retiring what `matchers` accept, at `at`, should take this alert.
spec fn is_retiring<R: Owned>(alert: Alert<R>, matchers: [Matcher], at: Moment) -> Bool {
  alert.labels.matches(matchers)
    and (alert.signal.is_reported_firing() or alert.signal.will_fire(at))
}

// Whether an alert will never fire or flap if nothing more is reported, and has no clears or wait
// that a later report could build on.
spec fn is_blank<R: Owned>(alerts: Alerts<R>, labels: Labels) -> Bool {
  every at: Moment {
    not is_firing(alerts, labels, at)
      and not is_flapping(alerts, labels, at)
      and recent_clears(alerts, labels, at) == 0
      and wait_of(alerts, labels, at) is none
  }
}

// Whether an alert that fired at `at` would be a new fault, since it's retired or has been in a
// break for its group's wait.
spec fn is_fault_over<R: Owned>(alerts: Alerts<R>, labels: Labels, at: Moment) -> Bool {
  alerts.get(labels) is some(alert)
    and not alert.signal.will_fire(at)
    and (alert.signal.phase is :retired or at - alert.signal.since_at(at) >= alert.group_wait)
}

// Whether an alert can be part of a circle.
spec fn is_in_play<R: Owned>(alerts: Alerts<R>, labels: Labels, at: Moment) -> Bool {
  alerts.get(labels) is some(alert) and (alert.signal.will_fire(at) or alert.episode is not none)
}

spec fn aims_at(inhibitions: [Inhibition], source: Labels, target: Labels) -> Bool {
  opaque

  any each in inhibitions { each.applies(source, target) }
}

spec data Chain { steps: List<Labels> }

// Whether each alert of the chain is in play, and would inhibit the next.
spec fn Chain.joins<R: Owned>(
  self,
  alerts: Alerts<R>,
  inhibitions: [Inhibition],
  from: Labels,
  to: Labels,
  at: Moment,
) -> Bool {
  @steps.size > 0
    and @steps[0] == from
    and @steps[@steps.size - 1] == to
    and every i in 1..@steps.size {
      is_in_play(alerts, @steps[i - 1], at) and aims_at(inhibitions, @steps[i - 1], @steps[i])
    }
}

spec fn leads_to<R: Owned>(
  alerts: Alerts<R>,
  inhibitions: [Inhibition],
  from: Labels,
  to: Labels,
  at: Moment,
) -> Bool {
  any chain: Chain { chain.joins(alerts, inhibitions, from, to, at) }
}

// Whether a firing alert inhibits this one, and isn't in a circle with it.
spec fn is_inhibited<R: Owned>(
  alerts: Alerts<R>,
  inhibitions: [Inhibition],
  target: Labels,
  at: Moment,
) -> Bool {
  opaque

  any source: Labels {
    is_firing(alerts, source, at)
      and aims_at(inhibitions, source, target)
      and not leads_to(alerts, inhibitions, target, source, at)
  }
}

spec fn is_muted<R: Owned>(
  alerts: Alerts<R>,
  inhibitions: [Inhibition],
  silences: [Silence],
  labels: Labels,
  at: Moment,
) -> Bool {
  (any each in silences {
    each.starts <= at < each.ends and labels.matches(each.matchers)
  }) or is_inhibited(alerts, inhibitions, labels, at)
}

// Whether there's something to say of an alert, and it isn't muted.
spec fn Manager.is_audible(self, labels: Labels, at: Moment) -> Bool {
  @alerts.get(labels) is some(alert)
    and alert.owes(@rules[alert.group.rule], at) is not none
    and not is_muted(@alerts, @inhibitions, @silences, labels, at)
}

// Whether it's audible, and can't wait any longer for its group.
spec fn Manager.is_urgent(self, labels: Labels, at: Moment) -> Bool {
  @is_audible(labels, at)
    and @alerts.get(labels) is some(alert)
    and alert.is_due(@rules[alert.group.rule], at)
}

// Whether every alert with news that can't wait is muted.
spec fn is_quiet<R: Owned>(
  alerts: Alerts<R>,
  rules: [Rule<R>],
  inhibitions: [Inhibition],
  silences: [Silence],
  at: Moment,
) -> Bool {
  opaque

  every key, alert in alerts {
    rules.get(alert.group.rule) is not some(rule)
      or not alert.is_due(rule, at)
      or is_muted(alerts, inhibitions, silences, key, at)
  }
}

// Whether it's audible, and it or another of its group is urgent.
spec fn Manager.is_ready(self, labels: Labels, at: Moment) -> Bool {
  opaque

  @is_audible(labels, at)
    and any other: Labels { @is_urgent(other, at) and share_group(labels, other, @rules) }
}

// Whether a notice says truly how its alert's episode has changed since `was`.
spec fn Manager.bears_out(self, was: Manager<R>, notice: Notice) -> Bool {
  before = was.open_episode(notice.labels)
  after = @open_episode(notice.labels)
  match notice.event {
    :announced => before is none and after == notice.episode
    :escalated | :reminded | :handed_over => before == notice.episode and after == before
    :resolved => before == notice.episode and after is none
  }
}

// Whether a notice says what its alert was owed in `was`, and its episode has moved on by that.
spec fn was_owed_and_recorded<R: Owned + Copy + Equal>(
  alerts: Alerts<R>,
  was: Alerts<R>,
  rules: [Rule<R>],
  notice: Notice,
  now: Moment,
) -> Bool {
  was.get(notice.labels) is some(alert)
    and rules.get(alert.group.rule) is some(rule)
    and alert.owed_and_recorded(notice, episode_of(alerts, notice.labels), rule, now)
}

// Whether each person whom the notice is for gets one copy, and nobody hears more of its alert.
spec fn reaches<R: Owned + Copy + Equal>(
  notifications: [Notification<R>],
  notice: Notice,
  was: Alerts<R>,
  rule: Rule<R>,
) -> Bool {
  opaque

  every person: R {
    copies(notifications, person, notice.labels)
      == if notice.event.is_for(person, was_told(was, notice.labels, person), notice.level, rule) {
        1
      } else {
        0
      }
  }
}

// Whether a resolution went once to just those who had been told, and any other notice has added
// just its readers to them. This doesn't look at the rules.
spec fn keeps_count<R: Owned + Copy + Equal>(
  notifications: [Notification<R>],
  notice: Notice,
  alerts: Alerts<R>,
  was: Alerts<R>,
) -> Bool {
  opaque

  every person: R {
    received = copies(notifications, person, notice.labels)
    knew = was_told(was, notice.labels, person)
    knows = was_told(alerts, notice.labels, person)
    if notice.event is :resolved {
      received == (if knew { 1 } else { 0 }) and not knows
    } else {
      knows == (knew or received > 0)
    }
  }
}

// Whether these are the same alerts, with at most their episodes changed, and their waits
// ended by that.
spec fn have_same_signals<R: Owned + Copy + Equal>(alerts: Alerts<R>, was: Alerts<R>) -> Bool {
  alerts.keys() == was.keys() and every at in 0..alerts.size {
    (alert, before) = (alerts.value_at(at), was.value_at(at))
    alert.group == before.group
      and identical(alert.signal, before.signal)
      and alert.group_wait == before.group_wait
      and alert.wait == if alert.episode == before.episode { before.wait } else { none }
  }
}

// Whether any of the notifications has a notice of this alert.
spec fn mentions_alert<R: Owned>(notifications: [Notification<R>], labels: Labels) -> Bool {
  opaque

  any notice: Notice { notice.labels == labels and mentions(notifications, notice) }
}

// Whether the announced episodes have different ids, above `last` and no higher than `count`.
spec fn have_new_ids<R: Owned>(notifications: [Notification<R>], last: Int, count: Int) -> Bool {
  opaque

  every a: Notice {
    not (mentions(notifications, a) and a.event is :announced)
      or (last < Int(a.episode) <= count and every b: Notice {
        not (mentions(notifications, b) and b.event is :announced)
          or a == b
          or a.episode != b.episode
      })
  }
}
