// One alert, and what people have been told of it.

import ./deadline { is_before, upcoming }
import ./episode { Episode, EpisodeId, Event, add_people, is_audience, knows_of, names_newcomer }
import ./group { Group }
import ./inhibition { Inhibition, Role }
import ./labels { Labels }
import ./notice { Bulletin, Notice }
import ./placement { Placement }
import ./rules { Delay, Rule }
import ./signal { SavedSignal, Signal }
import ./wait { Wait, is_long_break, next_wait, wait_after }

pub type Alert<R: Owned> {
  pub readonly labels: Labels,
  pub readonly group: Group,
  pub readonly role: Role,
  pub readonly signal: Signal,
  pub readonly group_wait: Delay,
  // The latest wait for an announcement, until it has been made.
  pub readonly wait: Wait? = none,
  pub readonly episode: Episode<R>? = none,
  // Whether its rule names someone who hasn't been told of the episode. Only a new rule can make
  // that so, and keeping it saves each advance from comparing every alert's people.
  pub readonly has_newcomers: Bool = false,
}
  claim @episode is none or @signal.phase is not :pending
  claim @episode is none or @wait is none

// Whether it's fit to be kept under `key`, by a manager with these rules and inhibitions at `now`.
pub spec fn Alert.is_well_kept<R: Owned + Copy + Equal>(
  self,
  key: Labels,
  rules: [Rule<R>],
  inhibitions: [Inhibition],
  now: Moment,
) -> Bool {
  @labels == key and @follows(rules) and @role.is_of(key, inhibitions) and @signal.is_sound(now)
}

// Whether the alert is timed, grouped and addressed by the first of the rules that matches it.
pub spec fn Alert.follows<R: Owned + Copy + Equal>(self, rules: [Rule<R>]) -> Bool {
  @group.is_for(@labels, rules) and rules.get(@group.rule) is some(rule) and @is_under(rule)
}

// Whether the alert is timed and addressed by this rule.
pub spec fn Alert.is_under<R: Owned + Copy + Equal>(self, rule: Rule<R>) -> Bool {
  @signal.pending == rule.pending
    and @signal.flap == rule.flap
    and @group_wait == rule.group_wait
    and @is_wait_current()
    and @knows_people(rule)
}

// Whether any episode lists who was told, and `has_newcomers` is right for this rule.
pub spec fn Alert.knows_people<R: Owned + Copy + Equal>(self, rule: Rule<R>) -> Bool {
  episode = @episode else return not @has_newcomers
  is_audience(episode.told) and @has_newcomers == names_newcomer(rule, episode.level, episode.told)
}

// Whether its wait has seen the latest change of its signal.
pub spec fn Alert.is_wait_current(self) -> Bool {
  (@wait is some(wait) and wait.break_began is none) == (@episode is none and @signal.is_firing())
}

// The wait for its announcement that's running at `now`, if nothing more is reported.
pub spec fn Alert.wait_at(self, now: Moment) -> Wait? {
  if @episode is not none { return none }
  wait_after(@wait, @signal.will_fire(now), @signal.since_at(now), now, @group_wait)
}

pub fn Alert.new(labels: Labels, take placement: Placement<R>, now: Moment) -> Alert<R> {
  Placement { rule, group, role } = take placement
  signal = Signal.new(rule.pending, rule.flap, now)
  Alert { labels, group, role, signal, group_wait: rule.group_wait }
}

// An alert without what its labels and the rules give it.
pub data SavedAlert { signal: SavedSignal, wait: Wait?, episode: Episode<Text>? }

pub fn Alert.save<R: Owned, E>(self, write: fn(R) -> Text fails E) -> SavedAlert fails E {
  SavedAlert {
    signal: @signal.save(),
    wait: @wait,
    episode: @episode.map(it => it.map_people(write)),
  }
}

// Returns none if it can't have been saved at `now` under this rule. Names that `parse` reads as
// the same person become one.
pub fn Alert.restore<R: Owned + Copy + Equal, E>(
  saved: SavedAlert,
  labels: Labels,
  take placement: Placement<R>,
  now: Moment,
  parse: fn(Text) -> R fails E,
) -> Alert<R>? fails E {
  claim if succeeds and result is some(alert) {
    alert.labels == labels
      and identical(alert.role, old placement.role)
      and alert.group == old placement.group
      and alert.is_under(old placement.rule)
      and alert.signal.is_sound(now)
  }

  rule = placement.rule
  signal = try Signal.restore(saved.signal, rule.pending, rule.flap, now)
  episode = saved.episode.map(it => it.map_people(parse).without_repeats())
  if not saved.has_sound_episode(signal, now) or not saved.has_sound_wait(signal) { return none }
  has_newcomers = episode is some(open) and not open.newcomers(rule).is_empty()
  Alert { ..Alert.new(labels, placement, now), signal, wait: saved.wait, episode, has_newcomers }
}

// An episode has been told to somebody by `now`, and its alert waits out no pending period.
fn SavedAlert.has_sound_episode(self, signal: Signal, now: Moment) -> Bool {
  episode = @episode else return true
  episode.has_audience() and episode.timer_began <= now and signal.phase is not :pending
}

// Whether the wait for its announcement, or the lack of one, fits its signal and its episode.
fn SavedAlert.has_sound_wait(self, signal: Signal) -> Bool {
  // Announcing or retiring an alert ends its wait.
  if @episode is not none or signal.phase is :retired { return @wait is none }

  // Any other has a wait while it counts as firing, and that's in a break while it doesn't.
  wait = @wait else return not signal.is_firing()
  if (wait.break_began is none) != signal.is_firing() { return false }

  // The wait began before its break, and neither began after the signal's latest change.
  wait.began <= (wait.break_began else signal.since) <= signal.since
}

// Whether a report at `now` has done to the wait of `was` just what a change then should.
pub spec fn Alert.continues_wait(self, was: Alert<R>, now: Moment) -> Bool {
  @episode is not none
    or @wait_at(now) == wait_after(was.wait_at(now), @signal.will_fire(now), now, now, @group_wait)
}

pub fn Alert.fire(edit self, now: Moment) {
  spec was = old @signal

  claim identical(self, Alert { ..old self, signal: @signal, wait: @wait, episode: @episode })
  claim if was.is_sound(now) {
    every at: Moment {
      at < now
        or @signal.will_fire(at)
          == (at - now >= was.pending
            or was.will_fire(at)
            or was.will_fire(now)
            or @episode is not none)
    }
  }

  claim every at: Moment {
    at < now or @signal.recent_clears(at) == was.recent_clears(at)
  }

  claim if was.is_sound(now) and (old self).is_wait_current() { @continues_wait(old self, now) }
  claim if @signal.phase == was.phase and (old self).is_wait_current() { identical(self, old self) }

  @catch_up(now)
  if @is_last_fault_over(now) and edit @episode is some(episode) { episode.begin_new_fault(now) }
  @signal.fire(@episode is not none, now)
  @update_wait()
}

// Whether it would be a new fault if the alert fired at `now`. Its signal has to be caught up.
fn Alert.is_last_fault_over(self, now: Moment) -> Bool {
  match @signal.phase {
    :retired => true
    :clear => is_long_break(@signal.since, now, @group_wait)
    :pending | :firing | :flapping(_) => false
  }
}

pub fn Alert.clear(edit self, now: Moment) {
  spec was = old @signal

  claim if was.is_sound(now) {
    if was.counts_clear(now) {
      @signal.adds_clear(was, now)
    } else {
      every at: Moment {
        at < now or @signal.recent_clears(at) == was.recent_clears(at)
      }
    }
  }

  claim if was.is_sound(now) and (old self).is_wait_current() { @continues_wait(old self, now) }

  @catch_up(now)
  @signal.clear(now)
  @update_wait()
}

pub spec fn Alert.is_retired_at(self, now: Moment) -> Bool {
  @signal.retired_at() == now and @signal.has_no_clears() and @wait is none
}

pub fn Alert.retire(edit self, now: Moment) {
  @signal.retire(now)
  @wait = none
}

pub fn Alert.catch_up(edit self, now: Moment) {
  claim if (old self).is_wait_current() {
    every at: Moment { at < now or @wait_at(at) == (old self).wait_at(at) }
  }

  @signal.catch_up(now)
  @update_wait()
}

// Whether it has gone on from `was` as a change of rules at `now` should have it.
pub spec fn Alert.carries_on(self, was: Alert<R>, now: Moment) -> Bool {
  opaque

  @signal.is_retimed(was.signal, now) and @continues_wait(was, now)
}

// Goes over to another rule at `now`. The time until then runs by the old one.
pub fn Alert.move_under<R: Owned + Copy + Equal>(
  edit self,
  take placement: Placement<R>,
  now: Moment,
) {
  claim @labels == old @labels and identical(@episode, old @episode)
  claim @group == old placement.group and identical(@role, old placement.role)
  claim if old @episode is not some(episode) or is_audience(episode.told) {
    @is_under(old placement.rule)
  }

  claim if (old @signal).is_sound(now) and (old self).is_wait_current() {
    @signal.is_sound(now) and @carries_on(old self, now)
  }

  @catch_up(now)

  // A longer wait mustn't make a short break out of one that was already long.
  if @wait is some(wait) and wait.has_lapsed(@group_wait, now) { @wait = none }
  Placement { rule, group, role } = take placement
  @group = group
  @role = role
  @group_wait = rule.group_wait
  @signal.retime(rule.pending, rule.flap, now)
  @update_wait()
  @has_newcomers = @episode is some(episode) and not episode.newcomers(rule).is_empty()
}

// Whether it's reported as firing, counts as firing at `now` or has an open episode.
pub fn Alert.needs_rule(self, now: Moment) -> Bool {
  @signal.is_active(now) or @episode is not none
}

// The wait has to see each change of the signal, so a report catches up before it makes its own.
fn Alert.update_wait(edit self) {
  if @episode is none {
    @wait = next_wait(@wait, @signal.is_firing(), @signal.since, @group_wait)
  }
}

// Returns when an announcement or a resolution began to wait for the rest of its group.
fn Alert.waiting_since(self) -> Moment { @wait?.began else @signal.since }

pub fn Alert.acknowledge(edit self) {
  if edit @episode is some(episode) { episode.is_acknowledged = true }
}

// What there is to say of the alert at `now`, if nothing more is reported.
pub spec fn Alert.owes(self, rule: Rule<R>, now: Moment) -> Event? {
  is_firing = @signal.will_fire(now)
  episode = @episode else return if is_firing { :announced } else { none }
  waited = now - episode.timer_began
  handover: Event? = if @has_newcomers { :handed_over } else { none }
  if not is_firing {
    :resolved
  } else if episode.is_acknowledged {
    none
  } else if rule.escalations.get(episode.level) is some(step) {
    if waited >= step.after { :escalated } else { handover }
  } else {
    if rule.remind_every is some(interval) and waited >= interval { :reminded } else { handover }
  }
}

// Whether what is owed has waited as long as it may for the rest of its group.
pub spec fn Alert.is_due(self, rule: Rule<R>, now: Moment) -> Bool {
  event = @owes(rule, now) else return false
  match event {
    :announced => @wait_at(now) is some(wait) and now - wait.began >= rule.group_wait
    :resolved => @signal.phase is :retired or now - @signal.since_at(now) >= rule.group_wait
    :escalated | :reminded | :handed_over => true
  }
}

// Whether the alert will be due whenever it counts as firing and `wait` has run, provided that the
// break that it was in at `now`, or began then, turns out to be short.
pub spec fn Alert.keeps_deadline(self, wait: Wait, rule: Rule<R>, now: Moment) -> Bool {
  opaque

  every at: Moment {
    is_short = @signal.since_at(at) - (wait.break_began else now) < rule.group_wait
    has_run = at >= now and at - wait.began >= rule.group_wait
    not (@signal.will_fire(at) and is_short and has_run) or @is_due(rule, at)
  }
}

pub proof fn deadline_is_kept<R: Owned + Copy + Equal>(
  alert: Alert<R>,
  was: Alert<R>,
  rule: Rule<R>,
  now: Moment,
) {
  require alert.continues_wait(was, now), (alert.episode is none) == (was.episode is none)
  require alert.is_wait_current(), alert.group_wait == was.group_wait == rule.group_wait

  claim if was.wait_at(now) is some(wait) { alert.keeps_deadline(wait, rule, now) }
}

// Whether the notice says what is owed, and `after` records that it went out at `now`.
pub spec fn Alert.owed_and_recorded<R: Owned + Copy + Equal>(
  self,
  notice: Notice,
  after: Episode<R>?,
  rule: Rule<R>,
  now: Moment,
) -> Bool {
  opaque

  @owes(rule, now) == notice.event
    and notice.level == (@episode?.level else 0) + (if notice.event is :escalated { 1 } else { 0 })
    and notice.since == @signal.since_at(now)
    and notice.is_flapping == @signal.is_held(now)
    and notice.is_retired == (@signal.phase is :retired)
    and if notice.event is :resolved {
      after is none
    } else {
      after is some(episode)
        and episode.id == notice.episode
        and episode.level == notice.level
        and episode.timer_began
          == if notice.event is :handed_over { @episode?.timer_began } else { now }
        and not episode.is_acknowledged
        and every person: R {
          was_told = knows_of(@episode, person)
          episode.told.has(person)
            == (was_told or notice.event.is_for(person, was_told, notice.level, rule))
        }
    }
}

// Returns what people are owed. This isn't queued, so it can't be out of date when it's sent.
pub fn Alert.news(self, rule: Rule<R>, now: Moment) -> Event? {
  claim if @signal.is_caught_up(now) { result == @owes(rule, now) }

  episode = @episode else return if @signal.is_firing() { :announced } else { none }
  if not @signal.is_firing() { return :resolved }
  if episode.is_acknowledged { return none }
  if rule.patience(episode.level) is some(patience) and now - episode.timer_began >= patience {
    return if episode.level < rule.escalations.size { :escalated } else { :reminded }
  }

  if @has_newcomers { :handed_over } else { none }
}

// Whether there's news that can't wait any longer for the rest of its group.
pub fn Alert.is_overdue(self, rule: Rule<R>, now: Moment) -> Bool {
  claim if @signal.is_caught_up(now) and @is_wait_current() { result == @is_due(rule, now) }

  event = @news(rule, now) else return false
  match event {
    :resolved if @signal.phase is :retired => true
    :announced | :resolved => now - @waiting_since() >= rule.group_wait
    :escalated | :reminded | :handed_over => true
  }
}

// Whether the alert counts at `later` as it does at `now`, and nothing of it has fallen due.
pub spec fn Alert.is_unchanged(self, rule: Rule<R>, now: Moment, later: Moment) -> Bool {
  @signal.will_fire(later) == @signal.will_fire(now)
    and (@is_due(rule, now) or not @is_due(rule, later))
}

// Returns the first time after `now` at which this alert may need attention.
pub fn Alert.next_due(self, rule: Rule<R>, now: Moment) -> Moment? {
  claim if @signal.is_caught_up(now) and @is_wait_current() {
    every at: Moment {
      if now <= at and is_before(at, result) { @is_unchanged(rule, now, at) }
    }
  }

  claim is_before(now, result)

  due = upcoming(none, @signal.next_change(), now)
  if @news(rule, now) is not none {
    return upcoming(due, @waiting_since() + rule.group_wait, now)
  }

  // If a break outlasts the group's wait, the alert may be forgotten then.
  if @wait?.break_began is some(stopped) { return upcoming(due, stopped + rule.group_wait, now) }
  episode = @episode else return due
  if episode.is_acknowledged { return due }
  upcoming(due, rule.patience(episode.level).map(patience => episode.timer_began + patience), now)
}

// Returns the news, and records that it was told. A new episode takes `unused_id`.
pub fn Alert.tell<R: Owned + Copy + Equal>(
  edit self,
  rule: Rule<R>,
  unused_id: EpisodeId,
  now: Moment,
) -> Bulletin<R>? {
  // An episode opens exactly when a firing alert has none, and closes exactly when it isn't firing.
  claim (@episode is not none) == @signal.is_firing()
  claim (result?.notice.event == :announced) == (old @episode is none and @episode is not none)
  claim (result?.notice.event == :resolved) == (old @episode is not none and @episode is none)
  claim if result?.notice is some(notice) {
    notice.labels == @labels and notice.episode == ((old @episode)?.id else unused_id)
  }

  // An open episode is spoken of again exactly when it's unacknowledged, and has been so for too
  // long or has newcomers.
  claim if old @episode is some(was) and @episode is some(episode) {
    (result is not none)
        == (not was.is_acknowledged
          and (old @has_newcomers
            or (rule.patience(was.level) is some(wait) and now - was.timer_began >= wait)))
      and episode.id == was.id
      and episode.is_acknowledged == was.is_acknowledged
  }

  claim if @signal.is_caught_up(now)
      and (old self).knows_people(rule)
      and result is some(bulletin) {
    (old self).owed_and_recorded(bulletin.notice, @episode, rule, now)
      and bulletin.is_addressed(old @episode, rule)
      and bulletin.recipients.size > 0
      and bulletin.group == @group
  }

  claim if (old self).knows_people(rule) { @knows_people(rule) }

  // Whatever is told, no wait is carried over to a later announcement.
  claim @wait == if result is none { old @wait } else { none }

  // Asking again at the same time brings nothing.
  claim @news(rule, now) is none
  claim identical(self, Alert {
    ..old self,
    wait: @wait,
    episode: @episode,
    has_newcomers: @has_newcomers,
  })

  event = try @news(rule, now)
  var episode = @episode.take() else Episode<R> { id: unused_id, timer_began: now }
  if event is not :handed_over { episode.timer_began = now }
  if event is :escalated { episode.level += 1 }
  recipients = episode.recipients(event, rule)
  notice = Notice {
    labels: @labels,
    episode: episode.id,
    event,
    level: episode.level,
    since: @signal.since,
    is_flapping: @signal.phase is :flapping(_),
    is_retired: @signal.phase is :retired,
  }

  if event is not :resolved {
    prove every person: R {
      was_told = knows_of(old @episode, person)
      episode.told.has(person) == was_told
        and recipients.has(person) == event.is_for(person, was_told, episode.level, rule)
    }

    add_people(edit episode.told, recipients)
    prove every person: R {
      was_told = knows_of(old @episode, person)
      episode.told.has(person) == (was_told or event.is_for(person, was_told, episode.level, rule))
    }

    @episode = episode
  }

  @wait = none
  @has_newcomers = false
  Bulletin { group: @group, notice, recipients }
}

// Whether forgetting this alert would make no difference.
pub fn Alert.is_idle(self, now: Moment) -> Bool {
  @episode is none
    and @signal.is_at_rest(now)
    and (@wait is not some(wait) or wait.has_lapsed(@group_wait, now))
}
