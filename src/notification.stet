// Puts notices into messages, one for each group and recipient.

import ./alert { EpisodeId, Group, Notice }
import ./labels { Labels }

// One message for the caller to deliver.
pub data Notification<R: Owned> {
  recipient: R,
  // The name of the alerts' rule, and the labels of its `group_by` that they share.
  rule: Text,
  group: Labels,
  notices: List<Notice>,
}

// Returns what to acknowledge when the recipient acknowledges the whole message.
pub fn Notification.episodes(self) -> List<EpisodeId> { @notices.map(notice => notice.episode) }

pub type Outbox<R: Owned + Copy + Equal> {
  pub readonly notifications: List<Notification<R>> = [],
  // Where each group's notifications are.
  positions: Map<Group, List<Size>> = Map(),
}

pub fn Outbox.new() -> Outbox<R> { Outbox {} }

pub fn Outbox.add(edit self, recipient: R, rule: Str, group: Group, notice: Notice) {
  edit positions = @positions.get_or_insert(group, [])
  if positions.first_where(at => @notifications[at].recipient == recipient) is some(position) {
    @notifications[position].notices.push(notice)
  } else {
    positions.push(@notifications.size)
    @notifications.push(Notification { recipient, rule, group: group.labels, notices: [notice] })
  }
}
