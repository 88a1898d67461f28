// The rules that a user writes. `R` is their own type for a recipient.

import ./labels { Matcher }

pub type Delay = Duration where it >= 0s

// How to treat the alerts that `matchers` accept.
pub data Rule<R: Owned> {
  name: Text,
  matchers: List<Matcher> = [],
  // How long an alert has to fire without a break before it counts.
  pending: Delay = 0s,
  // Who is told first.
  notify: List<R>,
} where not notify.is_empty()
