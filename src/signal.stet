// Steadies one alert's reports. Whether an alert counts as firing depends on its reports, the time
// and whether its episode is open, and not on how often it's caught up.

import ./rules { Delay, Flap }

// A flapping alert counts as firing, whatever was last reported. A retired one is clear.
pub type Phase = clear | pending | firing | flapping(Hold) | retired

// What a flapping alert last reported, and when it will be believed if nothing changes first.
pub data Hold { is_reported_firing: Bool, changed_at: Moment, calm: Delay }

pub type Signal {
  pub readonly pending: Delay,
  pub readonly flap: Flap?,
  pub readonly phase: Phase = :clear,
  // When the alert began its pending period, began to count as firing, or cleared.
  pub readonly since: Moment,
  // The latest times, oldest first, at which it was reported clear while it counted as firing.
  clears: List<Moment> = [],
}

pub fn Signal.new(pending: Delay, flap: Flap?, now: Moment) -> Signal {
  Signal { pending, flap, since: now }
}

// A signal without the settings that its rule gives it.
pub data SavedSignal { phase: Phase, since: Moment, clears: List<Moment> }

pub fn Signal.save(self) -> SavedSignal {
  SavedSignal { phase: @phase, since: @since, clears: @clears }
}

// Returns none if it can't have been saved at `now` under these settings.
pub fn Signal.restore(saved: SavedSignal, pending: Delay, flap: Flap?, now: Moment) -> Signal? {
  claim if result is some(signal) {
    signal.is_sound(now) and signal.pending == pending and signal.flap == flap
  }

  SavedSignal { phase, since, clears } = saved
  if since > now or not saved.has_sound_clears(flap, now) or not saved.has_sound_hold(flap, now) {
    return none
  }

  Signal { pending, flap, phase, since, clears }
}

// Clears are recorded in order as they happen, and no more of them than it takes to flap. Retiring
// forgets them all.
fn SavedSignal.has_sound_clears(self, flap: Flap?, now: Moment) -> Bool {
  most = if @phase is :retired { 0 } else { flap?.clears else 0 }
  @clears.size <= most and @clears.is_sorted() and @clears.all(at => at <= now)
}

// Only an alert that counts as firing starts to flap, and it's held for its own rule's calm.
fn SavedSignal.has_sound_hold(self, flap: Flap?, now: Moment) -> Bool {
  :flapping(hold) = @phase else return true
  @since <= hold.changed_at <= now and flap?.calm == hold.calm
}

pub fn Signal.is_firing(self) -> Bool { @phase is :firing | :flapping(_) }

// Whether it's neither reported as firing nor held by a flap.
pub fn Signal.is_clear(self) -> Bool { @phase is :clear | :retired }

// Whether nothing in it is later than `now`, its clears are in order, and any hold is for its own
// flap's calm.
pub spec fn Signal.is_sound(self, now: Moment) -> Bool {
  @since <= now
    and @clears.all(at => at <= now)
    and @clears.is_sorted()
    and (@phase is not :flapping(hold) or (hold.changed_at <= now and @flap?.calm == hold.calm))
}

// Whether the alert is flapping, and hasn't been calm for long enough by `now`.
pub spec fn Signal.is_held(self, now: Moment) -> Bool {
  @phase is :flapping(hold) and now - hold.changed_at < hold.calm
}

// How many of its clears count toward a flap at `at`, up to as many as it takes.
pub spec fn Signal.recent_clears(self, at: Moment) -> Int {
  flap = @flap else return 0
  min(flap.clears, @clears.count(cleared => at - cleared < flap.window))
}

pub spec fn Signal.has_no_clears(self) -> Bool { @clears.is_empty() }

// Whether a clear at `now` counts for the whole of the flap's window, beside those of `was`.
pub spec fn Signal.adds_clear(self, was: Signal, now: Moment) -> Bool {
  flap = @flap else return true
  every at: Moment {
    at < now
      or @recent_clears(at)
        == if at - now < flap.window { min(flap.clears, was.recent_clears(at) + 1) } else { 0 }
  }
}

// Whether a clear at `now` would count toward a flap. A repeated one doesn't.
pub spec fn Signal.counts_clear(self, now: Moment) -> Bool {
  @will_fire(now) and (@phase is not :flapping(hold) or hold.is_reported_firing)
}

// Whether the alert is still flapping after a report, with its calm begun again if that was a
// change.
pub spec fn Signal.continues_flap(
  self,
  was: Signal,
  is_reported_firing: Bool,
  now: Moment,
) -> Bool {
  was.phase is :flapping(before)
    and @phase is :flapping(after)
    and after.is_reported_firing == is_reported_firing
    and after.calm == before.calm
    and after.changed_at
      == if before.is_reported_firing == is_reported_firing { before.changed_at } else { now }
}

// Whether the alert counts as firing at `now`, if nothing more is reported.
pub spec fn Signal.will_fire(self, now: Moment) -> Bool {
  match @phase {
    :clear | :retired => false
    :pending => now - @since >= @pending
    :firing => true
    :flapping(hold) => hold.is_reported_firing or @is_held(now)
  }
}

// When the alert began to count as it does at `now`, if nothing more is reported.
pub spec fn Signal.since_at(self, now: Moment) -> Moment {
  match @phase {
    :pending if @will_fire(now) => @since + @pending
    :flapping(hold) if not @will_fire(now) => hold.changed_at + hold.calm
    :clear | :retired | :pending | :firing | :flapping(_) => @since
  }
}

// Whether a report at `now` restarted the alert's clock if it changed how the alert counts, and
// otherwise left it alone.
pub spec fn Signal.keeps_time(self, was: Signal, now: Moment) -> Bool {
  is_same = @is_firing() == was.will_fire(now)
    and (@is_firing() or (@phase is :pending) == (was.phase is :pending))
  @since == if is_same { was.since_at(now) } else { now }
}

pub spec fn Signal.is_reported_firing(self) -> Bool {
  if @phase is :flapping(hold) { hold.is_reported_firing } else { @phase is :pending | :firing }
}

pub spec fn Signal.retired_at(self) -> Moment? {
  if @phase is :retired { @since } else { none }
}

// Whether it counts as `was` did until `now`, and from then on by its own settings, with any
// pending period or calm that was under way keeping its start.
pub spec fn Signal.is_retimed(self, was: Signal, now: Moment) -> Bool {
  is_waiting = was.phase is :pending and not was.will_fire(now)
  @is_reported_firing() == was.is_reported_firing()
    and @retired_at() == was.retired_at()
    and @since_at(now)
      == (if @will_fire(now) == was.will_fire(now) { was.since_at(now) } else { now })
    and every at: Moment {
      is_held = was.is_held(now)
        and was.phase is :flapping(hold)
        and at - hold.changed_at < (@flap?.calm else 0s)
      fires = if is_waiting {
        at - was.since >= @pending
      } else {
        was.is_reported_firing() or is_held
      }

      clears = if @flap == was.flap { was.recent_clears(at) } else { 0 }
      at < now
        or (@is_held(at) == is_held and @will_fire(at) == fires and @recent_clears(at) == clears)
    }
}

// Whether time alone has no change to make by `now`, in how the alert counts.
pub spec fn Signal.is_caught_up(self, now: Moment) -> Bool {
  @is_firing() == @will_fire(now) and (@phase is :flapping(_)) == @is_held(now)
}

pub spec fn Signal.counts_like(self, other: Signal, at: Moment) -> Bool {
  @will_fire(at) == other.will_fire(at)
    and @is_held(at) == other.is_held(at)
    and @recent_clears(at) == other.recent_clears(at)
}

// Whether the alert is clear, and has no clears that could still count toward a flap.
pub fn Signal.is_at_rest(self, now: Moment) -> Bool {
  claim every at: Moment {
    if result and at >= now { @recent_clears(at) == 0 }
  }

  if not @is_clear() { return false }
  flap = @flap else return true
  @clears.all(at => now - at >= flap.window)
}

// Returns when the phase will change if nothing more is reported.
pub fn Signal.next_change(self) -> Moment? {
  match @phase {
    :pending => @since + @pending
    :flapping(hold) => hold.changed_at + hold.calm
    :clear | :retired | :firing => none
  }
}

// Whether `catch_up` has a change to make.
pub fn Signal.is_behind(self, now: Moment) -> Bool {
  claim result == not @is_caught_up(now)

  match @phase {
    :pending => now - @since >= @pending
    :flapping(hold) => now - hold.changed_at >= hold.calm
    :clear | :retired | :firing => false
  }
}

// Makes the change that time alone brings. `since` gets the time when it fell due, and not `now`.
pub fn Signal.catch_up(edit self, now: Moment) {
  claim if (old self).is_sound(now) { @is_sound(now) }
  claim every at: Moment { at < now or @counts_like(old self, at) }
  claim @is_caught_up(now)
  claim @is_firing() == (old self).will_fire(now)
  claim @since_at(now) == (old self).since_at(now)
  claim if not (old self).is_firing() and not @is_firing() { identical(self, old self) }
  claim if (old self).is_held(now) { identical(self, old self) }

  match @phase {
    :pending if now - @since >= @pending => @enter(:firing, @since + @pending)
    :flapping(hold) if now - hold.changed_at >= hold.calm => {
      if hold.is_reported_firing {
        @phase = :firing
      } else {
        @enter(:clear, hold.changed_at + hold.calm)
      }
    }
    :clear | :retired | :pending | :firing | :flapping(_) => {}
  }
}

// Whether the alert is reported as firing, or counts as firing at `now`.
pub fn Signal.is_active(self, now: Moment) -> Bool {
  claim result == (@is_reported_firing() or @will_fire(now))

  var signal = copy self
  signal.catch_up(now)
  not signal.is_clear()
}

// Takes new settings at `now`. A pending period or a calm that's under way keeps its start, but
// ends no earlier than `now`.
pub fn Signal.retime(edit self, pending: Delay, flap: Flap?, now: Moment) {
  claim @pending == pending and @flap == flap and @is_caught_up(now)
  claim @phase is not :pending or old @phase is :pending
  claim if (old self).is_sound(now) { @is_sound(now) and @is_retimed(old self, now) }

  @catch_up(now)
  if flap != @flap { @clears.clear() }
  @pending = pending
  @flap = flap
  match @phase {
    :pending if now - @since >= pending => @enter(:firing, now)
    :flapping(hold) => {
      if flap?.calm is some(calm) and now - hold.changed_at < calm {
        @phase = :flapping(Hold { ..hold, calm })
      } else if hold.is_reported_firing {
        @phase = :firing
      } else {
        @enter(:clear, now)
      }
    }
    :clear | :retired | :pending | :firing => {}
  }
}

// An alert that people already know of has no pending period to wait out.
pub fn Signal.fire(edit self, is_announced: Bool, now: Moment) {
  spec was = old self
  spec is_waiting = was.phase is :pending and not was.will_fire(now)

  claim @is_firing() == (was.will_fire(now) or (is_announced and not is_waiting))
  claim if not @is_firing() {
    @phase is :pending and @since == if is_waiting { was.since } else { now }
  }

  claim if was.is_held(now) { @continues_flap(was, true, now) }
  claim if was.is_sound(now) { @is_sound(now) }
  claim @keeps_time(was, now)
  claim (@phase is :flapping(_)) == was.is_held(now)
  claim @clears == was.clears

  @catch_up(now)
  match @phase {
    :clear | :retired => @enter(if is_announced { :firing } else { :pending }, now)
    :flapping(hold) if not hold.is_reported_firing => {
      @phase = :flapping(Hold { ..hold, is_reported_firing: true, changed_at: now })
    }
    :pending | :firing | :flapping(_) => {}
  }
}

pub fn Signal.clear(edit self, now: Moment) {
  // Only a flap keeps an alert firing, and a flap never raises one that wasn't.
  claim @is_clear() or (@phase is :flapping(_) and (old self).will_fire(now))
  claim if (old self).is_held(now) { @continues_flap(old self, false, now) }
  claim if @phase is :flapping(hold) { hold.changed_at == now or (old self).is_held(now) }
  claim @keeps_time(old self, now)
  claim if (old self).is_sound(now) {
    if (old self).counts_clear(now) { @adds_clear(old self, now) } else { @clears == old @clears }
  }

  claim if (old self).is_sound(now) and not (old self).is_held(now) {
    (@phase is :flapping(_))
      == ((old self).will_fire(now)
        and @flap is some(flap)
        and (old self).recent_clears(now) + 1 >= flap.clears)
  }

  claim if (old self).is_sound(now) { @is_sound(now) }
  claim if (old self).is_sound(now) {
    every at: Moment { at - now < (@flap?.calm else 0s) or not @will_fire(at) }
  }

  @catch_up(now)
  match @phase {
    // This doesn't count toward a flap, or blips could add up to an announcement.
    :pending => @enter(:clear, now)
    :firing => {
      @count_clear(now)
      if @flap is some(flap) and @clears.size >= flap.clears {
        @phase = :flapping(Hold { is_reported_firing: false, changed_at: now, calm: flap.calm })
      } else {
        @enter(:clear, now)
      }
    }
    :flapping(hold) if hold.is_reported_firing => {
      @count_clear(now)
      @phase = :flapping(Hold { ..hold, is_reported_firing: false, changed_at: now })
    }
    :clear | :retired | :flapping(_) => {}
  }
}

// Unlike a clear, this ends a flap, and leaves nothing to count toward another.
pub fn Signal.retire(edit self, now: Moment) {
  @enter(:retired, now)
  @clears.clear()
}

// Keeps the clears that are in the flap window, but no more of them than it takes to flap.
fn Signal.count_clear(edit self, now: Moment) {
  claim identical(self, Signal { ..old self, clears: @clears })
  claim if (old self).is_sound(now) { @is_sound(now) }
  claim if (old self).is_sound(now) and @flap is some(flap) {
    (@clears.size >= flap.clears) == ((old self).recent_clears(now) + 1 >= flap.clears)
  }

  claim if (old self).is_sound(now) { @adds_clear(old self, now) }

  flap = @flap else return
  spec before = @clears
  @clears.retain(at => now - at < flap.window)
  spec kept = @clears
  if @clears.size >= flap.clears { _ = @clears.remove(0) }
  @clears.push(now)

  prove every at: Moment {
    if (old self).is_sound(now) and now <= at and at - now < flap.window {
      @recent_clears(at) == min(flap.clears, (old self).recent_clears(at) + 1)
    }
  } by {
    prove kept.count(cleared => at - cleared < flap.window)
      == before.count(cleared => at - cleared < flap.window)
    oldest_leaves_first(kept, at, flap.window)
  }
}

// So dropping the oldest clear only lowers the count while all of them are recent.
proof fn oldest_leaves_first(clears: [Moment], at: Moment, window: Duration) {
  require every cleared in clears { clears[0] <= cleared }

  claim if clears.size > 0 {
    clears.count(cleared => at - cleared < window)
      == if at - clears[0] < window {
        clears.size
      } else {
        clears[1..].count(cleared => at - cleared < window)
      }
  }
}

fn Signal.enter(edit self, phase: Phase, at: Moment) {
  @phase = phase
  @since = at
}
