// The steps of `advance`, in the order in which it takes them, and then what they rest on.

part of alerts

// Makes the changes that time alone brings.
fn Manager.catch_up(edit self) {
  proved require @next_due == @now

  claim identical(self, Manager { ..old self, alerts: @alerts })
  claim are_caught_up(@alerts, @now) and are_alike(@alerts, old @alerts, @now)
  claim every key: Labels {
    every at: Moment {
      at < @now or wait_of(@alerts, key, at) == wait_of(old @alerts, key, at)
    }
  }

  claim every key: Labels {
    is_inhibited(@alerts, @inhibitions, key, @now)
      == is_inhibited(old @alerts, @inhibitions, key, @now)
  }

  for _, edit alert in @alerts { alert.catch_up(@now) }
  proof stays_inhibited(old @alerts, @alerts, @inhibitions, @now, @now)

  // Just as no inhibition lifts, none begins.
  proof stays_inhibited(@alerts, old @alerts, @inhibitions, @now, @now)
}

// Tells the news of every group that's ready.
fn Manager.announce(edit self) -> List<Notification<R>> {
  proved require @next_due == @now, are_caught_up(@alerts, @now)

  claim are_caught_up(@alerts, @now) and is_quiet(@alerts, @rules, @inhibitions, @silences, @now)
  claim identical(self, Manager { ..old self, alerts: @alerts, episode_count: @episode_count })
  claim have_same_signals(@alerts, old @alerts)
  claim every key: Labels {
    every at: Moment {
      at < @now
        or wait_of(@alerts, key, at)
          == if mentions_alert(result, key) { none } else { wait_of(old @alerts, key, at) }
    }
  }

  claim are_headed(result, @rules)
  claim @episode_count >= old @episode_count
  claim have_new_ids(result, old @episode_count, @episode_count)
  claim every key: Labels {
    mentions_alert(result, key) == (old self).is_ready(key, @now)
  }

  claim every key: Labels {
    episode_of(@alerts, key) == episode_of(old @alerts, key) or mentions_alert(result, key)
  }

  claim every notice: Notice {
    if mentions(result, notice) { keeps_count(result, notice, @alerts, old @alerts) }
  }

  claim every notice: Notice {
    if mentions(result, notice) {
      @bears_out(old self, notice)
        and was_owed_and_recorded(@alerts, old @alerts, @rules, notice, @now)
        and not is_muted(old @alerts, @inhibitions, @silences, notice.labels, @now)
        and @rule_for(notice.labels) is some(rule)
        and reaches(result, notice, old @alerts, rule)
    }
  }

  is_ready = @find_ready()
  bulletins = @tell(is_ready)
  proof falls_quiet(old self, @alerts)
  proof ends_waits(old self, @alerts)
  notifications = address(bulletins, @rules)

  prove every each in bulletins {
    reaches(notifications, each.notice, old @alerts, @rules[each.group.rule])
      and keeps_count(notifications, each.notice, @alerts, old @alerts)
  } by {
    prove (old @alerts)[each.notice.labels].group.rule == each.group.rule by {
      groups_tell_sharing(
        each.notice.labels,
        each.group,
        each.notice.labels,
        (old @alerts)[each.notice.labels].group,
        @rules,
      )
    }

    delivers(notifications, each, @alerts, old @alerts, @rules, @now)
  }

  prove every key: Labels {
    mentions_alert(notifications, key) == bulletins.any(each => each.notice.labels == key)
  }

  notifications
}

// Drops the alerts that would make no difference, so that memory follows what's going on.
fn Manager.forget_idle(edit self) {
  proved require @next_due == @now, are_caught_up(@alerts, @now)
  proved require is_quiet(@alerts, @rules, @inhibitions, @silences, @now)

  claim are_caught_up(@alerts, @now) and is_quiet(@alerts, @rules, @inhibitions, @silences, @now)
  claim identical(self, Manager { ..old self, alerts: @alerts })
  claim every key: Labels { episode_of(@alerts, key) == episode_of(old @alerts, key) }
  claim every key: Labels {
    every at: Moment { at < @now or counts_alike(@alerts, old @alerts, key, at) }
  }

  claim every key: Labels {
    every at: Moment {
      at < @now or wait_of(@alerts, key, at) == wait_of(old @alerts, key, at)
    }
  }

  claim every key, alert in @alerts { identical((old @alerts).get(key), alert) }

  @alerts.retain((_, alert) => not alert.is_idle(@now))
  proof stays_quiet(old @alerts, @alerts, @rules, @inhibitions, @silences, @now, @now)
}

// Returns the first time at which a silence ends or an alert may need attention.
fn Manager.find_next_due(self) -> Moment? {
  proved require are_caught_up(@alerts, @now),
    is_quiet(@alerts, @rules, @inhibitions, @silences, @now)

  claim is_before(@now, result)
  claim every at: Moment {
    if @now <= at and is_before(at, result) {
      is_quiet(@alerts, @rules, @inhibitions, @silences, at)
    }
  } by {
    stays_quiet(@alerts, @alerts, @rules, @inhibitions, @silences, @now, at)
  }

  var due: Moment? = none
  for count, each in @silences {
    invariant every done in @silences[..count] {
      done.ends <= @now or not is_before(done.ends, due)
    }

    due = upcoming(due, each.ends, @now)
  }

  for position in 0..@alerts.size {
    invariant every each in @silences { each.ends <= @now or not is_before(each.ends, due) }
    invariant every done in 0..position {
      other = @alerts.value_at(done)
      every at: Moment {
        if @now <= at and is_before(at, due) {
          other.is_unchanged(@rules[other.group.rule], @now, at)
        }
      }
    }

    alert = @alerts.value_at(position)
    due = upcoming(due, alert.next_due(@rules[alert.group.rule], @now), @now)
  }

  due
}

// Returns whether each alert's news goes out now, by its position. Once one alert of a group is
// overdue, that's all of the group's that aren't muted. A muted alert doesn't hurry its group
// either.
fn Manager.find_ready(self) -> List<Bool> {
  proved require are_caught_up(@alerts, @now)

  claim result.size == @alerts.size
  claim every position in 0..@alerts.size {
    result[position] == @is_ready(@alerts.key_at(position), @now)
  }

  is_audible = @find_audible()
  var overdue = Set<Group>()
  for position in 0..@alerts.size {
    invariant every group: Group {
      overdue.has(group) == any at in 0..position {
        @is_urgent(@alerts.key_at(at), @now) and @alerts.value_at(at).group == group
      }
    }

    alert = @alerts.value_at(position)
    if is_audible[position] and alert.is_overdue(@rules[alert.group.rule], @now) {
      overdue.add(alert.group)
    }
  }

  proof finds_ready(self, overdue)
  List.filled_by(
    @alerts.size,
    position => is_audible[position] and overdue.has(@alerts.value_at(position).group),
  )
}

// Returns whether each alert has news and isn't muted, by its position.
fn Manager.find_audible(self) -> List<Bool> {
  proved require are_caught_up(@alerts, @now)

  claim result.size == @alerts.size
  claim every position in 0..@alerts.size {
    result[position] == @is_audible(@alerts.key_at(position), @now)
  }

  has_news = List.filled_by(@alerts.size, position => {
    alert = @alerts.value_at(position)
    alert.news(@rules[alert.group.rule], @now) is not none and not @is_silenced(alert.labels)
  })

  if @inhibitions.is_empty() or not has_news.has(true) { return has_news }
  inhibited = @inhibited()
  List.filled_by(@alerts.size, position => has_news[position] and not inhibited[position])
}

fn Manager.is_silenced(self, labels: Labels) -> Bool {
  @silences.any(each => each.mutes(labels, @now))
}

// Returns whether each alert is inhibited, by its position.
fn Manager.inhibited(self) -> List<Bool> {
  proved require are_caught_up(@alerts, @now)

  claim result.size == @alerts.size
  claim every position in 0..@alerts.size {
    result[position] == is_inhibited(@alerts, @inhibitions, @alerts.key_at(position), @now)
  }

  claim if @alerts.any((key, _) => is_firing(@alerts, key, @now)) {
    any key: Labels {
      is_firing(@alerts, key, @now) and not is_inhibited(@alerts, @inhibitions, key, @now)
    }
  }

  members = List.filled_by(@alerts.size, position => {
    alert = @alerts.value_at(position)
    is_announced = alert.episode is not none
    Member { role: alert.role, is_firing: alert.signal.is_firing(), is_announced }
  })

  proof members_stand_for_alerts(members, @alerts, @inhibitions, @now)
  find_inhibited(members)
}

// Returns the news of each alert that's ready, and records that it was told.
fn Manager.tell(edit self, is_ready: [Bool]) -> List<Bulletin<R>> {
  require is_ready.size == @alerts.size
  proved require @next_due == @now, are_caught_up(@alerts, @now)

  claim every at in 0..@alerts.size {
    is_settled(@alerts.value_at(at), (old @alerts).value_at(at), is_ready[at], @rules, @now)
  }

  claim have_same_signals(@alerts, old @alerts)
  claim every at in 0..@alerts.size {
    if is_ready[at] { result.any(each => each.notice.labels == @alerts.key_at(at)) }
  }

  claim every each in result {
    was_owed_and_recorded(@alerts, old @alerts, @rules, each.notice, @now)
  }

  claim every each in result { each.group.is_for(each.notice.labels, @rules) }
  claim every each in result { is_addressed(each, old @alerts, @rules) }
  claim every i, a in result {
    every j, b in result { i == j or a.notice.labels != b.notice.labels }
  }

  claim are_numbered(result, old @episode_count, @episode_count)
  claim every each in result { @bears_out(old self, each.notice) }
  claim every each in result {
    (old @alerts).position(each.notice.labels) is some(at) and is_ready[at]
  }

  claim every key: Labels {
    episode_of(@alerts, key) == episode_of(old @alerts, key)
      or result.any(each => each.notice.labels == key)
  }

  var bulletins = List<Bulletin<R>>()
  for position in 0..@alerts.size {
    invariant have_same_signals(@alerts, old @alerts)
    invariant every at in 0..position {
      is_settled(@alerts.value_at(at), (old @alerts).value_at(at), is_ready[at], @rules, @now)
    }

    invariant every key, alert in @alerts { alert.is_well_kept(key, @rules, @inhibitions, @now) }
    invariant every at in position..@alerts.size {
      identical(@alerts.value_at(at), (old @alerts).value_at(at))
    }

    invariant every each in bulletins { each.group.is_for(each.notice.labels, @rules) }
    invariant every each in bulletins { is_addressed(each, old @alerts, @rules) }
    invariant every i, a in bulletins {
      every j, b in bulletins { i == j or a.notice.labels != b.notice.labels }
    }

    invariant every at in 0..position {
      if is_ready[at] {
        bulletins.any(each => each.notice.labels == @alerts.key_at(at))
      }
    }

    invariant every each in bulletins {
      was_owed_and_recorded(@alerts, old @alerts, @rules, each.notice, @now)
    }

    invariant are_numbered(bulletins, old @episode_count, @episode_count)
    invariant every each in bulletins { @bears_out(old self, each.notice) }
    invariant every each in bulletins {
      (old @alerts).position(each.notice.labels) is some(at) and at < position and is_ready[at]
    }

    invariant every key: Labels {
      episode_of(@alerts, key) == episode_of(old @alerts, key)
        or bulletins.any(each => each.notice.labels == key)
    }

    if not is_ready[position] { continue }
    edit alert = @alerts.value_at(position)
    bulletin = alert.tell(@rules[alert.group.rule], EpisodeId(@episode_count + 1), @now)
      else panic("an alert that is ready has news")
    if bulletin.notice.event is :announced { @episode_count += 1 }
    bulletins.push(bulletin)
  }

  bulletins
}
