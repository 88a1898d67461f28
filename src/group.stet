// Which alerts share notifications.

import ./labels { Labels, parts_tell_agreement }
import ./rules { Rule }

// `rule` is a position in the manager's list, and `labels` are those of its `group_by`.
pub data Group { rule: Size, labels: Labels }

pub spec fn Group.is_for<R: Owned>(self, labels: Labels, rules: [Rule<R>]) -> Bool {
  opaque

  rules.find_where(rule => labels.matches(rule.matchers)) == @rule
    and @labels.is_part_of(labels, rules[@rule].group_by)
}

// Whether two alerts follow the same rule, and agree on all of its `group_by` labels.
pub spec fn share_group<R: Owned>(a: Labels, b: Labels, rules: [Rule<R>]) -> Bool {
  opaque

  rules.find_where(rule => a.matches(rule.matchers)) is some(position)
    and rules.find_where(rule => b.matches(rule.matchers)) == position
    and a.agrees_with(b, rules[position].group_by)
}

pub proof fn groups_tell_sharing<R: Owned>(
  a: Labels,
  a_group: Group,
  b: Labels,
  b_group: Group,
  rules: [Rule<R>],
) {
  require a_group.is_for(a, rules), b_group.is_for(b, rules)

  claim (a_group == b_group) == share_group(a, b, rules)

  if a_group.rule == b_group.rule {
    parts_tell_agreement(a, a_group.labels, b, b_group.labels, rules[a_group.rule].group_by)
  }
}
