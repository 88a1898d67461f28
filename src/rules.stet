// The rules that a user writes. `R` is their own type for a recipient.

import ./labels { Matcher }

pub type Delay = Duration where it >= 0s

// This can't be 0, or a second call at the same time would escalate again.
pub type Interval = Duration where it > 0s

// An alert starts to flap when it has cleared `clears` times in less than `window`. It's then held
// as firing until its reports have gone unchanged for `calm`.
pub data Flap { clears: Int, window: Delay, calm: Delay } where clears >= 1

// Who is told if there's still no acknowledgement, `after` the step before this one went out.
pub data Escalation<R: Owned> { after: Interval, notify: List<R> } where not notify.is_empty()

// How to treat the alerts that `matchers` accept.
pub data Rule<R: Owned> {
  name: Text,
  matchers: List<Matcher> = [],
  // How long an alert has to fire without a break before it counts.
  pending: Delay = 0s,
  flap: Flap? = none,
  // Alerts that agree on these labels share a notification. With none, all of the rule's do.
  group_by: List<Text> = [],
  // The longest that an announcement or a resolution waits for others of its group. A break in an
  // alert's firing that's shorter than this doesn't restart the wait for its announcement, or end
  // an acknowledgement.
  group_wait: Delay = 0s,
  // Who is told first.
  notify: List<R>,
  escalations: List<Escalation<R>> = [],
  // After the last escalation, how often to remind everyone until someone acknowledges.
  remind_every: Interval? = none,
} where not notify.is_empty()

// Returns the same rule with another type of recipient.
pub fn Rule.map_people<R: Owned, S: Owned, E>(self, convert: fn(R) -> S fails E) -> Rule<S>
    fails E {
  Rule {
    name: @name,
    matchers: @matchers,
    pending: @pending,
    flap: @flap,
    group_by: @group_by,
    group_wait: @group_wait,
    notify: @notify.map(convert),
    escalations: @escalations.map(step => Escalation<S> {
      after: step.after,
      notify: step.notify.map(convert),
    }),
    remind_every: @remind_every,
  }
}

// Returns how long an alert stays at a level before it escalates or people are reminded. Its level
// is the number of escalations that it has been through.
pub fn Rule.patience(self, level: Size) -> Interval? {
  if @escalations.get(level) is some(next) { next.after } else { @remind_every }
}

pub spec fn Rule.tells<R: Owned + Copy + Equal>(self, person: R, level: Int) -> Bool {
  if level == 0 {
    @notify.has(person)
  } else {
    @escalations.get(level - 1) is some(step) and step.notify.has(person)
  }
}

// Whether the rule names a person for the steps up to `level`, which may be past its last.
pub spec fn Rule.names<R: Owned + Copy + Equal>(self, person: R, level: Int) -> Bool {
  any step in 0..level + 1 { @tells(person, step) }
}

// Returns everyone whom the rule names for the steps up to `level`, each of them once.
pub fn Rule.audience_so_far<R: Owned + Copy + Equal>(self, level: Size) -> List<R> {
  claim not result.is_empty()
  claim every person: R {
    result.count_of(person) == if @names(person, level) { 1 } else { 0 }
  }

  @audience(0, min(level, @escalations.size))
}

// Returns everyone who is told at the levels from `first` to `last`, each of them once.
pub fn Rule.audience<R: Owned + Copy + Equal>(self, first: Size, last: Size) -> List<R> {
  require first <= last <= @escalations.size

  claim not result.is_empty()
  claim every person: R {
    result.count_of(person)
      == if any level in first..last + 1 { @tells(person, level) } { 1 } else { 0 }
  }

  var audience = List<R>()
  for level in first..last + 1 {
    invariant every person: R {
      audience.has(person) == any done in first..level { @tells(person, done) }
    }

    recipients = if level == 0 { @notify[..] } else { @escalations[level - 1].notify[..] }
    spec before = audience
    for at, recipient in recipients {
      invariant every person: R { audience.count_of(person) <= 1 }
      invariant every person: R {
        audience.has(person) == (before.has(person) or recipients[..at].has(person))
      }

      audience.push_unique(recipient)
    }
  }

  audience
}
