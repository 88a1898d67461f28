// Times the wait for an alert's announcement, which runs on through short breaks in its firing.

import ./rules { Delay }

// `break_began` is when the alert stopped counting as firing, or none while it counts.
pub data Wait { began: Moment, break_began: Moment? = none }

// Whether a break has become long by `now`, and so ends a wait or an acknowledgement.
pub fn is_long_break(began: Moment, now: Moment, group_wait: Delay) -> Bool {
  now - began >= group_wait
}

// Whether a break has gone on for so long by `now` that the next wait begins afresh.
pub fn Wait.has_lapsed(self, group_wait: Delay, now: Moment) -> Bool {
  @break_began is some(stopped) and is_long_break(stopped, now, group_wait)
}

// Returns what becomes of a wait, once its alert has counted as firing, or has not, since `since`.
// A break that has begun keeps its start, so a new pending period is part of it.
pub fn next_wait(wait: Wait?, is_firing: Bool, since: Moment, group_wait: Delay) -> Wait? {
  if not is_firing {
    return wait.map(it => Wait { ..it, break_began: it.break_began else since })
  }

  if wait is some(earlier) and not earlier.has_lapsed(group_wait, since) {
    Wait { began: earlier.began }
  } else {
    Wait { began: since }
  }
}

// The wait that's running at `now`, if `wait` was and the alert has counted as firing, or has not,
// from `since` until then.
pub spec fn wait_after(
  wait: Wait?,
  is_firing: Bool,
  since: Moment,
  now: Moment,
  group_wait: Delay,
) -> Wait? {
  earlier = wait else return if is_firing { Wait { began: since } } else { none }
  if is_firing {
    is_short = earlier.break_began is not some(stopped) or since - stopped < group_wait
    Wait { began: if is_short { earlier.began } else { since } }
  } else {
    stopped = earlier.break_began else since
    if now - stopped < group_wait { Wait { ..earlier, break_began: stopped } } else { none }
  }
}
