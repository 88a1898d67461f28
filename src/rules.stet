// The rules that a user writes. `R` is their own type for a recipient.

import ./labels { Matcher }

pub type Delay = Duration where it >= 0s

// An alert starts to flap when it has cleared `clears` times in less than `window`. It's then held
// as firing until its reports have gone unchanged for `calm`.
pub data Flap { clears: Int, window: Delay, calm: Delay } where clears >= 1

// How to treat the alerts that `matchers` accept.
pub data Rule<R: Owned> {
  name: Text,
  matchers: List<Matcher> = [],
  // How long an alert has to fire without a break before it counts.
  pending: Delay = 0s,
  flap: Flap? = none,
  // Alerts that agree on these labels share a notification. With none, all of the rule's do.
  group_by: List<Text> = [],
  // The longest that an announcement or a resolution waits for others of its group.
  group_wait: Delay = 0s,
  // Who is told first.
  notify: List<R>,
} where not notify.is_empty()

// Returns who is told, each of them once.
pub fn Rule.audience<R: Owned + Copy + Equal>(self) -> List<R> {
  var audience = List<R>()
  for recipient in @notify { audience.push_unique(recipient) }
  audience
}
