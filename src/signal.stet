// Steadies one alert's reports. Whether an alert counts as firing depends on its reports and the
// time, and not on how often anyone looks.

import ./rules { Delay }

pub type Phase = clear | pending | firing

pub type Signal {
  pub readonly pending: Delay,
  pub readonly phase: Phase = :clear,
  // When the alert began its pending period, began to count as firing, or cleared.
  pub readonly since: Moment,
}

pub fn Signal.new(pending: Delay, now: Moment) -> Signal { Signal { pending, since: now } }

pub fn Signal.is_firing(self) -> Bool { @phase is :firing }

// Returns when the phase will change if nothing more is reported.
pub fn Signal.next_change(self) -> Moment? {
  match @phase {
    :pending => @since + @pending
    :clear | :firing => none
  }
}

// Makes the change that time alone brings. `since` gets the time when it fell due, and not `now`.
pub fn Signal.catch_up(edit self, now: Moment) {
  if @phase is :pending and now - @since >= @pending { @enter(:firing, @since + @pending) }
}

// An alert that people already know of has no pending period to wait out.
pub fn Signal.fire(edit self, is_announced: Bool, now: Moment) {
  if @phase is :clear {
    @enter(if is_announced { :firing } else { :pending }, now)
  }
}

pub fn Signal.clear(edit self, now: Moment) {
  if @phase is not :clear { @enter(:clear, now) }
}

fn Signal.enter(edit self, phase: Phase, at: Moment) {
  @phase = phase
  @since = at
}
