// Turns a noisy stream of firing and clearing reports into the notifications that people should
// receive. It reads no clock and sends nothing: the caller passes the time and delivers the result.
//
// The everyday calls come first. Most of this file is their claims, so to read just the calls, run
// `stet doc alerts.stet --code`.

pub module

part src/manager/advancing, src/manager/keeping, src/manager/restoring, src/manager/terms
part src/proofs/manager

import ./src/alert { Alert, SavedAlert, deadline_is_kept }
import ./src/circles { Path }
import ./src/deadline { is_before, upcoming }
import ./src/episode { Episode, knows_of }
import ./src/group { Group, groups_tell_sharing, share_group }
import ./src/inhibition { Member, find_inhibited, has_chain, is_chain, roles_tell_inhibition }
import ./src/labels
import ./src/notice { Bulletin }
import ./src/notification { address, are_headed, copies, is_delivered, mentions }
import ./src/placement { Placement }
import ./src/rules
import ./src/saved { Saved }
import ./src/silence
import ./src/wait { Wait, wait_after }

pub type Label = labels.Label
pub type Labels = labels.Labels
pub type ConflictingLabel = labels.ConflictingLabel
pub type Matcher = labels.Matcher
pub type Condition = labels.Condition
pub type Delay = rules.Delay
pub type Interval = rules.Interval
pub type Escalation<R: Owned> = rules.Escalation<R>
pub type Flap = rules.Flap
pub type Rule<R: Owned> = rules.Rule<R>
pub type Inhibition = inhibition.Inhibition
pub type EpisodeId = episode.EpisodeId
pub type Event = episode.Event
pub type Notice = notice.Notice
pub type Notification<R: Owned> = notification.Notification<R>
pub type SilenceId = silence.SilenceId
pub type Silence = silence.Silence
pub type BadSave = saved.BadSave

pub type Report = firing | clear

// A call's time was before one that the manager had already been given.
pub data TimeWentBack { latest: Moment }

// No rule matches these labels, so nobody would ever hear of the alert.
pub data NoRule { labels: Labels }

// A silence would have ended before it began, or has ended already.
pub data EmptySilence {}

TimeWentBack is Shown {
  fn text(self) -> Text { "the time went back from {@latest}" }
}

NoRule is Shown {
  fn text(self) -> Text { "no rule matches the alert {@labels}" }
}

EmptySilence is Shown {
  fn text(self) -> Text { "a silence has to end after it starts, and in the future" }
}

// `R` is the caller's type for a recipient. A call that fails changes nothing.
pub type Manager<R: Owned + Copy + Equal> {
  rules: List<Rule<R>>,
  inhibitions: List<Inhibition>,
  alerts: Map<Labels, Alert<R>> = Map(),
  episode_count: Int = 0,
  silence_count: Int = 0,
  // The silences that hadn't ended at the last `advance`.
  pub readonly silences: List<Silence> = [],
  // The latest time that the manager has been given.
  pub readonly now: Moment,
  // When to call `advance` next, or none if time alone will bring nothing. Nothing is due before
  // it, though that call may return nothing. Any other call may bring it forward, as far as `now`.
  pub readonly next_due: Moment? = none,
}
  claim every pub method {
    if fails { identical(self, old self) }
  }
  // Rules. Only `replace_rules` changes them.
  claim every pub method except [replace_rules] {
    identical(@rules, old @rules) and @inhibitions == old @inhibitions
  }
  // Time. A caller who waits for `next_due` misses nothing, and is never asked to go back.
  claim if @next_due is some(due) { due >= @now }
  claim every at: Moment {
    if @now <= at and is_before(at, @next_due) {
      is_quiet(@alerts, @rules, @inhibitions, @silences, at)
    }
  }
  // A call that isn't given the time asks for no advance, since `now` may be long past.
  claim every pub method except [report, retire, silence, lift, advance, replace_rules] {
    @now == old @now and @next_due == old @next_due
  }
  // Alerts. Each is kept under its own labels and rule, and only these calls change one.
  claim every key, alert in @alerts { alert.is_well_kept(key, @rules, @inhibitions, @now) }
  claim every pub method except [report, retire, advance, acknowledge, replace_rules] {
    identical(@alerts, old @alerts)
  }
  // No other call retires an alert, ends its retirement or brings it back once it's forgotten.
  claim every pub method except [report, retire] {
    every key, _ in @alerts {
      (old @alerts).has(key) and retired_at(@alerts, key) == retired_at(old @alerts, key)
    }
  }
  // Episodes. Only `advance` opens or closes one, and only two other calls change one at all.
  claim every pub method except [advance] {
    every key: Labels { @open_episode(key) == (old self).open_episode(key) }
  }
  claim every pub method except [advance] { @episode_count == old @episode_count }
  claim every pub method except [report, advance, acknowledge] {
    every key: Labels { episode_of(@alerts, key) == episode_of(old @alerts, key) }
  }
  // Whichever call brings an alert back, no old acknowledgement hides a new fault.
  claim every pub method {
    every key: Labels {
      if is_fault_over(old @alerts, key, @now) and is_firing(@alerts, key, @now) {
        episode_of(@alerts, key)?.is_acknowledged != true
      }
    }
  }
  // Silences. One stays, as it was given, until it ends or is lifted, and only `silence` adds one.
  claim every pub method except [lift] {
    every each in old @silences { @silences.has(each) or each.ends <= @now }
  }
  claim every pub method except [silence] {
    every each in @silences { (old @silences).has(each) }
  }
  // No two silences share an id.
  claim every each in @silences { Int(each.id) <= @silence_count }
  claim every i, a in @silences {
    every j, b in @silences { i == j or a.id != b.id }
  }

// An alert follows the first of the rules that matches it.
pub fn Manager.new(
  take rules: List<Rule<R>>,
  now: Moment,
  take inhibitions: List<Inhibition> = [],
) -> Manager<R> {
  claim identical(result, Manager { rules: old rules, inhibitions: old inhibitions, now })

  Manager { rules, inhibitions, now }
}

// Records that an alert is firing or clear. It stays so until the opposite is reported, and saying
// the same again is harmless.
pub fn Manager.report(edit self, labels: Labels, report: Report, now: Moment)
    fails TimeWentBack | NoRule {
  claim succeeds == (now >= old @now and @rules.any(rule => labels.matches(rule.matchers)))
  claim if succeeds { @now == now }
  claim every other: Labels {
    other == labels or identical(@alerts.get(other), (old @alerts).get(other))
  }

  // An alert that's reported as firing counts once it has waited out its rule's pending period,
  // which a repeat doesn't restart. If it counts already or its episode is open, it needn't wait.
  claim if succeeds and report is :firing and @rule_for(labels) is some(rule) {
    every at: Moment {
      at < now
        or is_firing(@alerts, labels, at)
          == (at - now >= rule.pending
            or is_firing(old @alerts, labels, at)
            or is_in_play(old @alerts, labels, now))
    }
  }

  // One that's reported clear goes on counting only if it did, and only until a flap has calmed.
  claim if succeeds and report is :clear and @rule_for(labels) is some(rule) {
    every at: Moment {
      if at >= now and is_firing(@alerts, labels, at) {
        is_firing(old @alerts, labels, now) and at - now < (rule.flap?.calm else 0s)
      }
    }
  }

  // A flap starts exactly when a firing alert clears, and that makes enough recent clears.
  claim if succeeds and not is_flapping(old @alerts, labels, now) {
    is_flapping(@alerts, labels, now)
      == (report is :clear
        and is_firing(old @alerts, labels, now)
        and @rule_for(labels)?.flap is some(flap)
        and recent_clears(old @alerts, labels, now) + 1 >= flap.clears
        and flap.calm > 0s)
  }

  // Each clear of a firing alert is recent for its rule's window, and nothing else ever is.
  claim if succeeds and @rule_for(labels)?.flap is some(flap) {
    is_counted =
      report is :clear and (old @alerts).get(labels) is some(was) and was.signal.counts_clear(now)
    every at: Moment {
      added = if is_counted and at - now < flap.window { 1 } else { 0 }
      at < now
        or recent_clears(@alerts, labels, at)
          == min(flap.clears, recent_clears(old @alerts, labels, at) + added)
    }
  }

  // No report cuts a flap short.
  claim every at: Moment {
    if at >= now and is_flapping(old @alerts, labels, at) { is_flapping(@alerts, labels, at) }
  }

  // A flap that this report starts gets the whole of its calm.
  claim if succeeds
      and @alerts.get(labels) is some(alert)
      and alert.signal.phase is :flapping(hold) {
    hold.changed_at == now or ((old @alerts).get(labels) is some(was) and was.signal.is_held(now))
  }

  // Only a change restarts a resolution's wait, or a flap's calm.
  claim if succeeds and @alerts.get(labels) is some(alert) {
    if (old @alerts).get(labels) is some(was) {
      alert.signal.keeps_time(was.signal, now)
        and (not was.signal.is_held(now)
          or alert.signal.continues_flap(was.signal, report is :firing, now))
    } else {
      alert.signal.since == now
    }
  }

  // An announcement's wait begins when the alert counts as firing, unless one is still running.
  claim if succeeds and episode_of(@alerts, labels) is none and @rule_for(labels) is some(rule) {
    before = wait_of(old @alerts, labels, now)
    wait_of(@alerts, labels, now)
      == wait_after(before, is_firing(@alerts, labels, now), now, now, rule.group_wait)
  }

  // A short break never puts off an announcement: it's due if its wait has run and it counts.
  claim if succeeds
      and wait_of(old @alerts, labels, now) is some(wait)
      and @rule_for(labels) is some(rule) {
    @alerts.get(labels) is some(alert) and alert.keeps_deadline(wait, rule, now)
  }

  // A retired alert stays so until it's reported as firing, and no report retires one.
  claim if succeeds {
    retired_at(@alerts, labels)
      == if report is :firing { none } else { retired_at(old @alerts, labels) }
  }

  // A new fault ends an acknowledgement, and begins the wait for the next escalation or reminder.
  // A report does nothing else to an episode.
  claim if succeeds {
    before = episode_of(old @alerts, labels)
    is_new_fault = report is :firing and is_fault_over(old @alerts, labels, now)
    if is_new_fault and before is some(was) and was.is_acknowledged {
      episode_of(@alerts, labels) == Episode { ..was, is_acknowledged: false, timer_began: now }
    } else {
      episode_of(@alerts, labels) == before
    }
  }

  if now < @now { fail TimeWentBack { latest: @now } }
  @admit(labels, report)
  @move_to(now)
  spec admitted = self
  edit alert = @alerts.get(labels) else return
  prove (old self).rule_for(labels) is some(rule)
    and alert.signal.pending == rule.pending
    and alert.signal.flap == rule.flap
    and alert.group_wait == rule.group_wait
  prove alert.wait_at(now) == wait_of(old @alerts, labels, now)
  spec was = alert
  phase = alert.signal.phase
  match report {
    :firing => alert.fire(now)
    :clear => alert.clear(now)
  }

  // Without this, the claim on restarting a wait takes a long search.
  prove alert.signal.keeps_time(was.signal, now)
  prove alert.continues_wait(was, now)
  proof deadline_is_kept(alert, was, @rules[alert.group.rule], now)
  if alert.signal.phase != phase { @next_due = now }
  prove @next_due == now or identical(@alerts, admitted.alerts)

  // Without this, the claim that `next_due` is never late takes a long search.
  proof stays_due(admitted, @alerts, @next_due)
}

// Returns the notifications that are due, and counts them as delivered. Before `next_due` it
// returns at once, and otherwise it looks at every alert.
pub fn Manager.advance(edit self, now: Moment) -> List<Notification<R>> fails TimeWentBack {
  claim fails == (now < old @now)
  claim if succeeds { @now == now }
  claim if succeeds and @next_due is some(due) { due > now }
  claim if succeeds and (old @next_due is not some(due) or now < due) { result.is_empty() }

  // A silenced alert is in no notification.
  claim if succeeds {
    every notice: Notice {
      if mentions(result, notice) {
        every each in old @silences {
          not (each.starts <= now < each.ends and notice.labels.matches(each.matchers))
        }
      }
    }
  }

  // Nor is an inhibited one.
  claim if succeeds {
    every notice: Notice {
      if mentions(result, notice) {
        not is_inhibited(old @alerts, @inhibitions, notice.labels, now)
      }
    }
  }

  // Nor is anything left out: an alert's news goes out exactly when its group is ready.
  claim if succeeds {
    every key: Labels { mentions_alert(result, key) == (old self).is_ready(key, now) }
  }

  // In particular, only a silence or a firing source ever holds back news that's due.
  claim if succeeds {
    every key, alert in old @alerts {
      if alert.is_due(@rules[alert.group.rule], now) and not mentions_alert(result, key) {
        (old @silences).any(each => each.mutes(key, now)) or any source: Labels {
          is_firing(old @alerts, source, now) and aims_at(@inhibitions, source, key)
        }
      }
    }
  } by {
    urgent_is_ready(old self, now)
  }

  // Only an alert with no open episode is announced, and only one that has one is resolved.
  claim if succeeds {
    every notice: Notice {
      if mentions(result, notice) { @bears_out(old self, notice) }
    }
  }

  // Each new episode has an id that's higher than any before this call, and is its alone.
  claim @episode_count >= old @episode_count
  claim if succeeds { have_new_ids(result, old @episode_count, @episode_count) }

  // A notice says just what is owed, by its alert's signal, episode and rule.
  claim if succeeds {
    every notice: Notice {
      if mentions(result, notice) {
        was_owed_and_recorded(@alerts, old @alerts, @rules, notice, now)
      }
    }
  }

  // Nobody is woken by an alert that isn't firing or was acknowledged, or told that a firing one is
  // over.
  claim if succeeds {
    every notice: Notice {
      if mentions(result, notice) {
        if notice.event is :resolved {
          not is_firing(old @alerts, notice.labels, now)
        } else {
          is_firing(old @alerts, notice.labels, now)
            and episode_of(old @alerts, notice.labels)?.is_acknowledged != true
        }
      }
    }
  }

  // All that's said of a retired alert is its resolution, and just that has the mark.
  claim if succeeds {
    every notice: Notice {
      if mentions(result, notice) {
        if retired_at(old @alerts, notice.labels) is some(at) {
          notice.is_retired and notice.event is :resolved and notice.since == at
        } else {
          not notice.is_retired
        }
      }
    }
  }

  // Only a mute keeps a retired alert's episode open.
  claim if succeeds {
    every key: Labels {
      if retired_at(old @alerts, key) is not none and @open_episode(key) is not none {
        is_muted(old @alerts, @inhibitions, old @silences, key, now)
      }
    }
  } by {
    // Without this, the claim takes a long search.
    retired_is_ready(old self, now)
  }

  // Advancing doesn't change when an alert counts as firing or as flapping, or since when, and
  // forgets no recent clear.
  claim every key, alert in @alerts {
    (old @alerts).get(key) is some(was) and alert.signal.since_at(@now) == was.signal.since_at(@now)
  }

  claim every key: Labels {
    every at: Moment { at < now or counts_alike(@alerts, old @alerts, key, at) }
  }

  // Nor does it move or forget the wait for an announcement, which only a notice ends.
  claim if succeeds {
    every key: Labels {
      every at: Moment {
        at < now
          or wait_of(@alerts, key, at)
            == if mentions_alert(result, key) { none } else { wait_of(old @alerts, key, at) }
      }
    }
  }

  // A notice goes once to each of the people whom it's for, under its own rule's heading.
  claim if succeeds { are_headed(result, @rules) }
  claim if succeeds {
    every notice: Notice {
      if mentions(result, notice) {
        @rule_for(notice.labels) is some(rule) and reaches(result, notice, old @alerts, rule)
      }
    }
  }

  // Whoever gets a notice of an episode is remembered, and just those people get its resolution.
  claim if succeeds {
    every notice: Notice {
      if mentions(result, notice) { keeps_count(result, notice, @alerts, old @alerts) }
    }
  }

  // No episode opens, moves on or closes without a notice.
  claim if succeeds {
    every key: Labels {
      episode_of(@alerts, key) == episode_of(old @alerts, key) or mentions_alert(result, key)
    }
  }

  if now < @now { fail TimeWentBack { latest: @now } }
  @move_to(now)
  if @next_due != now { return [] }

  @catch_up()
  @silences.retain(each => now < each.ends)
  proof stays_ready(old self, self, now)
  notifications = @announce()
  @forget_idle()
  @next_due = @find_next_due()
  notifications
}

// Stops each of these episodes from escalating, until its alert fires again after being retired or
// after a break of `group_wait` or longer. Their resolutions still go out. Returns how many of them
// are open, since an acknowledgement can arrive after the resolution.
pub fn Manager.acknowledge(edit self, episodes: [EpisodeId]) -> Int {
  claim have_same_signals(@alerts, old @alerts)
  claim every key, alert in @alerts {
    before = episode_of(old @alerts, key)
    if before is some(was) and episodes.has(was.id) {
      alert.episode == Episode { ..was, is_acknowledged: true }
    } else {
      alert.episode == before
    }
  }

  ids = Set.of(episodes)
  var open = 0
  for position in 0..@alerts.size {
    invariant every at in 0..position {
      @alerts.value_at(at).episode is not some(each) or each.is_acknowledged or not ids.has(each.id)
    }

    edit alert = @alerts.value_at(position)
    if alert.episode is some(episode) and ids.has(episode.id) {
      alert.acknowledge()
      open += 1
    }
  }

  proof stays_quiet_throughout(old @alerts, @alerts, @rules, @inhibitions, @silences)
  open
}

// Returns the episode that has been announced for these labels and not yet resolved.
pub fn Manager.open_episode(self, labels: Labels) -> EpisodeId? {
  (try (try @alerts.get(labels)).episode).id
}

// Mutes the alerts that `matchers` accept, including later ones, from `starts` until just before
// `ends`. With no matchers, it mutes every alert.
pub fn Manager.silence(
  edit self,
  take matchers: List<Matcher>,
  starts: Moment,
  ends: Moment,
  now: Moment,
) -> SilenceId fails TimeWentBack | EmptySilence {
  claim fails == (now < old @now or ends <= starts or ends <= now)
  claim (fails TimeWentBack) == (now < old @now)
  claim if succeeds { @now == now and @next_due is some(due) and due >= now }
  claim if succeeds {
    @silences == old @silences + [Silence { id: result, matchers: old matchers, starts, ends }]
  }

  if now < @now { fail TimeWentBack { latest: @now } }
  if ends <= max(starts, now) { fail EmptySilence {} }
  @move_to(now)
  @silence_count += 1
  id = SilenceId(@silence_count)
  @silences.push(Silence { id, matchers, starts, ends })
  @next_due = upcoming(@next_due, ends, now)
  id
}

// Ends a silence early. If it's unknown, or has ended or been lifted by `now`, this returns false
// and only moves the time on.
pub fn Manager.lift(edit self, id: SilenceId, now: Moment) -> Bool fails TimeWentBack {
  claim fails == (now < old @now)
  claim if succeeds { @now == now }
  claim if succeeds {
    result == (old @silences).any(each => each.id == id and now < each.ends)
  }

  claim if succeeds {
    every each in old @silences { @silences.has(each) == (each.id != id or not result) }
  }

  claim if succeeds {
    @next_due == if result { now } else { (old @next_due).map(due => max(due, now)) }
  }

  if now < @now { fail TimeWentBack { latest: @now } }
  @move_to(now)
  position = @silences.find_where(each => each.id == id and now < each.ends) else return false
  _ = @silences.remove(position)
  @next_due = now
  true
}

// Clears the alerts that `matchers` accept and that are reported as firing or count as firing, and
// returns how many there were. With no matchers, that's every such alert. Their resolutions are
// marked `is_retired` and don't wait for their groups, though they do wait for a mute.
pub fn Manager.retire(edit self, matchers: [Matcher], now: Moment) -> Int fails TimeWentBack {
  claim fails == (now < old @now)
  claim if succeeds { @now == now }
  claim if succeeds {
    result == (old @alerts).values().count(was => is_retiring(was, matchers, now))
  }

  claim if succeeds and result > 0 { @next_due == now }

  // Nothing that was under way outlasts a retirement, and every other alert is just as it was.
  claim @alerts.keys() == (old @alerts).keys()
  claim if succeeds {
    every key, was in old @alerts {
      if is_retiring(was, matchers, now) {
        retired_at(@alerts, key) == now and is_blank(@alerts, key)
      } else {
        identical(@alerts.get(key), was)
      }
    }
  }

  if now < @now { fail TimeWentBack { latest: @now } }
  @move_to(now)

  var count = 0
  for position in 0..@alerts.size {
    invariant every at in 0..@alerts.size {
      (each, was) = (@alerts.value_at(at), (old @alerts).value_at(at))
      if at < position and is_retiring(was, matchers, now) {
        each.is_retired_at(now)
      } else {
        identical(each, was)
      }
    }

    edit alert = @alerts.value_at(position)
    if alert.labels.matches(matchers) and alert.signal.is_active(now) {
      alert.retire(now)
      count += 1
    }
  }

  if count > 0 { @next_due = now }
  count
}

// Replaces all of the rules and inhibitions at `now`. It's refused if no new rule matches an alert
// that's reported as firing, counts as firing or has an open episode.
pub fn Manager.replace_rules(
  edit self,
  take rules: List<Rule<R>>,
  take inhibitions: List<Inhibition>,
  now: Moment,
) fails TimeWentBack | NoRule {
  // It's refused just when it would go back in time, or drop an alert that matters.
  claim fails
    == (now < old @now or any key: Labels {
      is_live(old @alerts, key, now) and not (old rules).any(rule => key.matches(rule.matchers))
    })

  claim if succeeds {
    @now == now and @rules == old rules and @inhibitions == old inhibitions
  }

  // Just the alerts that a new rule matches are kept, and what's under way keeps its start.
  claim if succeeds {
    every key: Labels {
      @alerts.has(key)
        == ((old @alerts).has(key) and @rules.any(rule => key.matches(rule.matchers)))
    }
  }

  claim if succeeds {
    every key, alert in @alerts {
      (old @alerts).get(key) is some(was) and alert.carries_on(was, now)
    }
  }

  // The same ones again only move the time on.
  claim if succeeds and old rules == old @rules and old inhibitions == old @inhibitions {
    identical(self, Manager {
      ..old self,
      now,
      next_due: (old @next_due).map(due => max(due, now)),
    })
  }

  if now < @now { fail TimeWentBack { latest: @now } }

  // An extra advance could forget an idle alert sooner, which can swap the ids of later episodes.
  if rules == @rules and inhibitions == @inhibitions {
    @move_to(now)
    return
  }

  var alerts = Map<Labels, Alert<R>>()
  for labels, alert in @alerts {
    invariant every key, kept in alerts { kept.is_well_kept(key, rules, inhibitions, now) }
    invariant every key, kept in alerts {
      @alerts.get(key) is some(was) and kept.carries_on(was, now) and kept.episode == was.episode
    }

    invariant every key, _ in @alerts {
      _rest.has(key)
        or if rules.any(rule => key.matches(rule.matchers)) {
          alerts.has(key)
        } else {
          not is_live(@alerts, key, now)
        }
    }

    if Placement.find(labels, rules, inhibitions) is some(placement) {
      var moved = copy alert
      moved.move_under(placement, now)
      alerts[labels] = moved
    } else if alert.needs_rule(now) {
      fail NoRule { labels }
    }
  }

  self = Manager { ..self, rules, inhibitions, alerts, now, next_due: now }
}

// Returns the whole manager as bytes for `restore`, with each recipient as the text that `write`
// gives.
pub fn Manager.save<R: Owned + Copy + Equal, E>(self, write: fn(R) -> Text fails E) -> List<u8>
    fails E {
  var alerts = Map<Labels, SavedAlert>()
  for labels, alert in @alerts { alerts[labels] = alert.save(write) }

  Saved {
    rules: @rules.map(rule => rule.map_people(write)),
    inhibitions: @inhibitions,
    alerts,
    episode_count: @episode_count,
    silence_count: @silence_count,
    silences: @silences,
    now: @now,
    next_due: @next_due,
  }.encode()
}

// Returns the manager that was saved, at its saved time. `parse` has to undo the `write` that
// `save` was given, but may read several names as one person, who has been told if any of them was.
pub fn Manager.restore(data: [u8], parse: fn(Str) -> R?) -> Manager<R> fails BadSave {
  state = Saved.decode(data) else fail :unreadable
  var manager = Manager<R>.from_saved(state, parse)

  // It asks for the very advances that the original would. An extra one could forget an idle alert
  // sooner, which can swap the ids of later episodes. Only if `parse` has made two names one can a
  // sound save's time be too late.
  if manager.can_rest_until(state.next_due) {
    manager.next_due = state.next_due
  } else if not has_sound_next_due(state) {
    fail :inconsistent
  }

  manager
}
