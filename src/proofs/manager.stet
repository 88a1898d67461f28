// The lemmas behind the manager's claims.

part of alerts

// Whether time alone has no change to make to any alert.
spec fn are_caught_up<R: Owned>(alerts: Alerts<R>, now: Moment) -> Bool {
  every _, alert in alerts { alert.signal.is_caught_up(now) }
}

// Whether the same alerts have the same episodes, and count and wait alike from `now` on.
spec fn are_alike<R: Owned + Copy + Equal>(alerts: Alerts<R>, was: Alerts<R>, now: Moment) -> Bool {
  alerts.keys() == was.keys() and every key, alert in alerts {
    was.get(key) is some(before)
      and alert.group == before.group
      and alert.episode == before.episode
      and alert.has_newcomers == before.has_newcomers
      and alert.signal.retired_at() == before.signal.retired_at()
      and alert.signal.since_at(now) == before.signal.since_at(now)
      and every at: Moment {
        at < now
          or (alert.signal.counts_like(before.signal, at)
            and alert.wait_at(at) == before.wait_at(at))
      }
  }
}

// Only a source that stops, or an alert that comes into play and closes a circle, lifts an
// inhibition.
proof fn stays_inhibited<R: Owned>(
  before: Alerts<R>,
  after: Alerts<R>,
  inhibitions: [Inhibition],
  from: Moment,
  to: Moment,
) {
  require every key: Labels {
    if is_firing(before, key, from) { is_firing(after, key, to) }
  }

  require every key: Labels {
    if is_in_play(after, key, to) { is_in_play(before, key, from) }
  }

  claim every key: Labels {
    if is_inhibited(before, inhibitions, key, from) { is_inhibited(after, inhibitions, key, to) }
  }
}

// What `find_inhibited` says of positions and links is true of labels and inhibitions.
proof fn members_stand_for_alerts<R: Owned>(
  members: [Member],
  alerts: Alerts<R>,
  inhibitions: [Inhibition],
  now: Moment,
) {
  require members.size == alerts.size
  require every position, member in members {
    alert = alerts.value_at(position)
    member.role.is_of(alerts.key_at(position), inhibitions)
      and member.is_firing == alert.signal.will_fire(now)
      and member.is_announced == (alert.episode is not none)
  }

  claim every target in 0..members.size {
    is_inhibited(alerts, inhibitions, alerts.key_at(target), now) == any source, member in members {
      member.is_firing
        and member.role.aims_at(members[target].role)
        and not has_chain(members, target, source)
    }
  }

  keys = alerts.keys()
  prove every a, source in members {
    every b, target in members {
      source.role.aims_at(target.role) == aims_at(inhibitions, keys[a], keys[b])
    }
  } by {
    roles_tell_inhibition(keys[a], source.role, keys[b], target.role, inhibitions)
  }

  prove every a in 0..members.size {
    every b in 0..members.size {
      has_chain(members, a, b) == leads_to(alerts, inhibitions, keys[a], keys[b], now)
    }
  } by {
    chains_agree(members, alerts, inhibitions, now, a, b)
  }
}

spec fn stand_for<R: Owned>(
  members: [Member],
  alerts: Alerts<R>,
  inhibitions: [Inhibition],
  now: Moment,
) -> Bool {
  members.size == alerts.size and every a, source in members {
    (source.is_firing or source.is_announced) == is_in_play(alerts, alerts.key_at(a), now)
      and every b, target in members {
        source.role.aims_at(target.role) == aims_at(inhibitions, alerts.key_at(a), alerts.key_at(b))
      }
  }
}

proof fn chains_agree<R: Owned>(
  members: [Member],
  alerts: Alerts<R>,
  inhibitions: [Inhibition],
  now: Moment,
  a: Int,
  b: Int,
) {
  require stand_for(members, alerts, inhibitions, now), 0 <= a < members.size, 0 <= b < members.size

  spec keys = alerts.keys()
  claim has_chain(members, a, b) == leads_to(alerts, inhibitions, keys[a], keys[b], now)

  prove every path: Path {
    if is_chain(path, members, a, b) { leads_to(alerts, inhibitions, keys[a], keys[b], now) }
  } by {
    steps = path.nodes.map(node => keys[if 0 <= node < keys.size { node } else { a }])
    prove Chain { steps }.joins(alerts, inhibitions, keys[a], keys[b], now)
  }

  prove every chain: Chain {
    if chain.joins(alerts, inhibitions, keys[a], keys[b], now) { has_chain(members, a, b) }
  } by {
    prove every i in 0..chain.steps.size { alerts.has(chain.steps[i]) }

    nodes = chain.steps.map(key => alerts.position(key) else 0)
    prove is_chain(Path { nodes }, members, a, b)
  }
}

proof fn stays_ready<R: Owned + Copy + Equal>(before: Manager<R>, after: Manager<R>, now: Moment) {
  require identical(after.rules, before.rules), are_alike(after.alerts, before.alerts, now)
  require every key: Labels {
    is_muted(after.alerts, after.inhibitions, after.silences, key, now)
      == is_muted(before.alerts, before.inhibitions, before.silences, key, now)
  }

  claim every key: Labels { after.is_ready(key, now) == before.is_ready(key, now) }

  prove every key: Labels { after.is_urgent(key, now) == before.is_urgent(key, now) }
}

proof fn finds_ready<R: Owned + Copy + Equal>(manager: Manager<R>, overdue: Set<Group>) {
  spec alerts = manager.alerts

  require every group: Group {
    overdue.has(group) == any at in 0..alerts.size {
      manager.is_urgent(alerts.key_at(at), manager.now) and alerts.value_at(at).group == group
    }
  }

  claim every key, alert in alerts {
    manager.is_ready(key, manager.now)
      == (manager.is_audible(key, manager.now) and overdue.has(alert.group))
  }

  prove every a, first in alerts {
    every b, second in alerts {
      (first.group == second.group) == share_group(a, b, manager.rules)
    }
  } by {
    groups_tell_sharing(a, first.group, b, second.group, manager.rules)
  }
}

// Whether an alert that was ready has nothing more to say, and any other is as it was.
spec fn is_settled<R: Owned + Copy + Equal>(
  alert: Alert<R>,
  was: Alert<R>,
  is_ready: Bool,
  rules: [Rule<R>],
  now: Moment,
) -> Bool {
  if is_ready {
    rules.get(alert.group.rule) is some(rule)
      and alert.owes(rule, now) is none
      and (alert.episode is none or alert.signal.will_fire(now))
  } else {
    alert.episode == was.episode and alert.has_newcomers == was.has_newcomers
  }
}

// Whether all that's due in `after` at `to` was due in `before` at `from`, and no inhibition lifts.
spec fn brings_nothing<R: Owned>(
  before: Alerts<R>,
  after: Alerts<R>,
  rules: [Rule<R>],
  from: Moment,
  to: Moment,
) -> Bool {
  (every key: Labels { is_firing(before, key, from) == is_firing(after, key, to) })
    and (every key: Labels {
      is_in_play(before, key, from) or not is_in_play(after, key, to)
    })
    and every key, alert in after {
      rules.get(alert.group.rule) is not some(rule)
        or not alert.is_due(rule, to)
        or (before.get(key) is some(was) and was.group == alert.group and was.is_due(rule, from))
    }
}

proof fn stays_quiet<R: Owned>(
  before: Alerts<R>,
  after: Alerts<R>,
  rules: [Rule<R>],
  inhibitions: [Inhibition],
  silences: [Silence],
  from: Moment,
  to: Moment,
) {
  require from <= to, brings_nothing(before, after, rules, from, to)
  require every each in silences { each.ends <= from or to < each.ends }

  claim if is_quiet(before, rules, inhibitions, silences, from) {
    is_quiet(after, rules, inhibitions, silences, to)
  }

  stays_inhibited(before, after, inhibitions, from, to)
}

proof fn stays_quiet_throughout<R: Owned>(
  before: Alerts<R>,
  after: Alerts<R>,
  rules: [Rule<R>],
  inhibitions: [Inhibition],
  silences: [Silence],
) {
  require every at: Moment { brings_nothing(before, after, rules, at, at) }

  claim every at: Moment {
    if is_quiet(before, rules, inhibitions, silences, at) {
      is_quiet(after, rules, inhibitions, silences, at)
    }
  } by {
    stays_quiet(before, after, rules, inhibitions, silences, at, at)
  }
}

// Once every ready alert has been told, whatever is still due is muted.
proof fn falls_quiet<R: Owned + Copy + Equal>(manager: Manager<R>, after: Alerts<R>) {
  spec before = manager.alerts
  spec now = manager.now

  require have_same_signals(after, before)
  require every at in 0..after.size {
    is_settled(
      after.value_at(at),
      before.value_at(at),
      manager.is_ready(before.key_at(at), now),
      manager.rules,
      now,
    )
  }

  claim is_quiet(after, manager.rules, manager.inhibitions, manager.silences, now)

  stays_inhibited(before, after, manager.inhibitions, now, now)
  urgent_is_ready(manager, now)
}

// Telling the ready alerts ends their waits, and no others.
proof fn ends_waits<R: Owned + Copy + Equal>(manager: Manager<R>, after: Alerts<R>) {
  spec before = manager.alerts
  spec now = manager.now

  require have_same_signals(after, before), are_caught_up(before, now)
  require every at in 0..after.size {
    is_settled(
      after.value_at(at),
      before.value_at(at),
      manager.is_ready(before.key_at(at), now),
      manager.rules,
      now,
    )
  }

  claim every key: Labels {
    every at: Moment {
      wait_of(after, key, at)
        == if manager.is_ready(key, now) { none } else { wait_of(before, key, at) }
    }
  }
}

proof fn urgent_is_ready<R: Owned + Copy + Equal>(manager: Manager<R>, now: Moment) {
  claim every key, alert in manager.alerts {
    if manager.is_urgent(key, now) { manager.is_ready(key, now) }
  } by {
    groups_tell_sharing(key, alert.group, key, alert.group, manager.rules)
  }
}

// A retired alert's resolution goes out unless it's muted, and that's all there is to say of it.
proof fn retired_is_ready<R: Owned + Copy + Equal>(manager: Manager<R>, now: Moment) {
  spec alerts = manager.alerts

  claim every key: Labels {
    if retired_at(alerts, key) is not none {
      manager.is_ready(key, now)
        == (manager.open_episode(key) is not none
          and not is_muted(alerts, manager.inhibitions, manager.silences, key, now))
    }
  }
}

// `next_due` isn't late if the next advance is asked for at once, or if nothing has changed.
proof fn stays_due<R: Owned + Copy + Equal>(manager: Manager<R>, alerts: Alerts<R>, due: Moment?) {
  require due == manager.now or (due == manager.next_due and identical(alerts, manager.alerts))

  claim every at: Moment {
    if manager.now <= at and is_before(at, due) {
      is_quiet(alerts, manager.rules, manager.inhibitions, manager.silences, at)
    }
  }
}

// What `have_new_ids` says, of notices that have yet to be addressed.
spec fn are_numbered<R: Owned>(bulletins: [Bulletin<R>], last: Int, count: Int) -> Bool {
  last <= count and every i, a in bulletins {
    a.notice.event is not :announced
      or (last < Int(a.notice.episode) <= count and every j, b in bulletins {
        b.notice.event is not :announced or i == j or a.notice.episode != b.notice.episode
      })
  }
}

// Whether a bulletin has somebody to go to, and just the people whom its notice is for.
spec fn is_addressed<R: Owned + Copy + Equal>(
  bulletin: Bulletin<R>,
  was: Alerts<R>,
  rules: [Rule<R>],
) -> Bool {
  bulletin.recipients.size > 0
    and rules.get(bulletin.group.rule) is some(rule)
    and bulletin.is_addressed(episode_of(was, bulletin.notice.labels), rule)
}

// What `tell` and `address` each say of a bulletin adds up to what people hear.
proof fn delivers<R: Owned + Copy + Equal>(
  notifications: [Notification<R>],
  bulletin: Bulletin<R>,
  alerts: Alerts<R>,
  was: Alerts<R>,
  rules: [Rule<R>],
  now: Moment,
) {
  spec notice = bulletin.notice

  require is_addressed(bulletin, was, rules), is_delivered(notifications, bulletin)
  require was_owed_and_recorded(alerts, was, rules, notice, now)
  require was.get(notice.labels) is some(alert) and alert.group.rule == bulletin.group.rule

  claim reaches(notifications, notice, was, rules[bulletin.group.rule])
  claim keeps_count(notifications, notice, alerts, was)
}
