// Puts notices into messages, one for each group and recipient.

import ./alert { EpisodeId, Group, Notice }
import ./labels { Labels }
import ./rules { Rule }

// One message for the caller to deliver.
pub data Notification<R: Owned> {
  recipient: R,
  // The name of the alerts' rule, and the labels of its `group_by` that they share.
  rule: Text,
  group: Labels,
  notices: List<Notice>,
}

// Returns what to acknowledge when the recipient acknowledges the whole message.
pub fn Notification.episodes(self) -> List<EpisodeId> { @notices.map(notice => notice.episode) }

// A notice that has yet to be addressed.
pub data Bulletin { group: Group, notice: Notice }

pub spec fn mentions<R: Owned>(notifications: [Notification<R>], notice: Notice) -> Bool {
  any each in notifications { each.notices.has(notice) }
}

pub fn address<R: Owned + Copy + Equal>(
  bulletins: [Bulletin],
  rules: [Rule<R>],
) -> List<Notification<R>> {
  // No notice is lost, and none is made up.
  claim every notice: Notice {
    mentions(result, notice) == bulletins.any(each => each.notice == notice)
  }

  var outbox = Outbox<R> {}
  for Bulletin { group, notice } in bulletins {
    rule = rules[group.rule]
    spec before = outbox.notifications
    for count, recipient in notice.recipients(rule) {
      invariant every other: Notice {
        mentions(outbox.notifications, other)
          == (mentions(before, other) or (count > 0 and other == notice))
      }

      outbox.add(recipient, rule.name, group, notice)
    }
  }

  outbox.notifications
}

type Outbox<R: Owned + Copy + Equal> {
  notifications: List<Notification<R>> = [],
  // Where each group's notifications are.
  positions: Map<Group, List<Size>> = Map(),
}

fn Outbox.add(edit self, recipient: R, rule: Str, group: Group, notice: Notice) {
  claim every other: Notice {
    mentions(@notifications, other) == (other == notice or mentions(old @notifications, other))
  }

  edit positions = @positions.get_or_insert(group, [])
  if positions.first_where(at => @notifications[at].recipient == recipient) is some(position) {
    @notifications[position].notices.push(notice)
  } else {
    positions.push(@notifications.size)
    @notifications.push(Notification { recipient, rule, group: group.labels, notices: [notice] })
  }
}
