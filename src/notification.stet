// Puts notices into messages, one for each group and recipient.

import ./episode { EpisodeId }
import ./group { Group }
import ./labels { Labels }
import ./notice { Bulletin, Notice }
import ./rules { Rule }

// One message for the caller to deliver.
pub data Notification<R: Owned> {
  recipient: R,
  // The name of the alerts' rule, and the labels of its `group_by` that they share.
  rule: Text,
  group: Labels,
  notices: List<Notice>,
}

// Returns what to acknowledge when the recipient acknowledges the whole message.
pub fn Notification.episodes(self) -> List<EpisodeId> { @notices.map(notice => notice.episode) }

pub spec fn mentions<R: Owned>(notifications: [Notification<R>], notice: Notice) -> Bool {
  any each in notifications { each.notices.has(notice) }
}

// How many times a person is told of an alert.
pub spec fn copies<R: Owned + Equal>(
  notifications: [Notification<R>],
  person: R,
  labels: Labels,
) -> Int {
  notifications.sum(each => if each.recipient == person {
    each.notices.count(notice => notice.labels == labels)
  } else {
    0
  })
}

// Whether the bulletin's recipients get their copies, and nobody hears more of its alert.
pub spec fn is_delivered<R: Owned + Copy + Equal>(
  notifications: [Notification<R>],
  bulletin: Bulletin<R>,
) -> Bool {
  opaque

  every person: R {
    copies(notifications, person, bulletin.notice.labels) == bulletin.recipients.count_of(person)
  }
}

// Whether each notification has the name of its alerts' own rule, and their `group_by` labels.
pub spec fn are_headed<R: Owned>(notifications: [Notification<R>], rules: [Rule<R>]) -> Bool {
  opaque

  every each in notifications {
    every notice in each.notices { is_heading(each.rule, each.group, notice.labels, rules) }
  }
}

spec fn is_heading<R: Owned>(name: Text, group: Labels, labels: Labels, rules: [Rule<R>]) -> Bool {
  rules.find_where(rule => labels.matches(rule.matchers)) is some(position)
    and name == rules[position].name
    and group.is_part_of(labels, rules[position].group_by)
}

// Whether each is of a different alert, and has that alert's own group.
spec fn can_be_addressed<R: Owned>(bulletins: [Bulletin<R>], rules: [Rule<R>]) -> Bool {
  (every each in bulletins { each.group.is_for(each.notice.labels, rules) })
    and every i, a in bulletins {
      every j, b in bulletins { i == j or a.notice.labels != b.notice.labels }
    }
}

// A `proved require` here would make each user's release prove the whole manager again.
pub fn address<R: Owned + Copy + Equal>(
  bulletins: [Bulletin<R>],
  rules: [Rule<R>],
) -> List<Notification<R>> {
  spec is_proper = can_be_addressed(bulletins, rules)

  // No notice is lost, and none is made up.
  claim every notice: Notice {
    mentions(result, notice)
      == bulletins.any(each => each.notice == notice and not each.recipients.is_empty())
  }

  claim if is_proper { are_headed(result, rules) }
  claim if is_proper {
    every each in bulletins { is_delivered(result, each) }
  }

  var outbox = Outbox<R> {}
  for at, Bulletin { group, notice, recipients } in bulletins {
    invariant if is_proper { outbox.is_sound(rules) }
    invariant if is_proper {
      every each in bulletins[..at] { is_delivered(outbox.notifications, each) }
    }

    invariant if is_proper {
      every each in bulletins[at..] {
        every person: R {
          copies(outbox.notifications, person, each.notice.labels) == 0
        }
      }
    }

    outbox.post(recipients, group, notice, rules)
  }

  outbox.notifications
}

type Outbox<R: Owned + Copy + Equal> {
  notifications: List<Notification<R>> = [],
  // Where each group's notifications are.
  positions: Map<Group, List<Size>> = Map(),
}

spec fn Outbox.is_sound(self, rules: [Rule<R>]) -> Bool {
  are_headed(@notifications, rules) and every group, positions in @positions {
    every at in positions {
      at < @notifications.size
        and group.rule < rules.size
        and @notifications[at].rule == rules[group.rule].name
        and @notifications[at].group == group.labels
    }
  }
}

fn Outbox.post(edit self, recipients: [R], group: Group, notice: Notice, rules: [Rule<R>]) {
  claim if (old self).is_sound(rules) and group.is_for(notice.labels, rules) { @is_sound(rules) }
  claim every other: Notice {
    mentions(@notifications, other)
      == (mentions(old @notifications, other) or (recipients.size > 0 and other == notice))
  }

  claim every person: R {
    every labels: Labels {
      copies(@notifications, person, labels)
        == copies(old @notifications, person, labels)
          + if labels == notice.labels { recipients.count_of(person) } else { 0 }
    }
  }

  for recipient in recipients { @add(recipient, group, notice, rules) }
}

fn Outbox.add(edit self, recipient: R, group: Group, notice: Notice, rules: [Rule<R>]) {
  claim if (old self).is_sound(rules) and group.is_for(notice.labels, rules) { @is_sound(rules) }
  claim every other: Notice {
    mentions(@notifications, other) == (other == notice or mentions(old @notifications, other))
  }

  claim every person: R {
    every labels: Labels {
      copies(@notifications, person, labels)
        == copies(old @notifications, person, labels)
          + if labels == notice.labels and person == recipient { 1 } else { 0 }
    }
  }

  edit positions = @positions.get_or_insert(group, [])
  if positions.first_where(at => @notifications[at].recipient == recipient) is some(position) {
    @notifications[position].notices.push(notice)
  } else {
    rule = rules[group.rule].name
    positions.push(@notifications.size)
    @notifications.push(Notification { recipient, rule, group: group.labels, notices: [notice] })
  }
}
