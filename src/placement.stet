// Puts an alert under its rule.

import ./group { Group }
import ./inhibition { Inhibition, Role }
import ./labels { Labels }
import ./rules { Rule }

// All that a manager's rules and inhibitions give an alert, which depends only on its labels.
pub data Placement<R: Owned> { rule: read Rule<R>, group: Group, role: Role }

// Returns none if no rule matches the labels, and otherwise goes by the first that does.
pub fn Placement.find(
  labels: Labels,
  rules: [Rule<R>],
  inhibitions: [Inhibition],
) -> Placement<R>? {
  from rules

  claim (result is not none) == rules.any(rule => labels.matches(rule.matchers))
  claim if result is some(found) {
    found.group.is_for(labels, rules)
      and identical(rules.get(found.group.rule), found.rule)
      and found.role.is_of(labels, inhibitions)
  }

  position = try rules.find_where(rule => labels.matches(rule.matchers))
  Placement {
    rule: rules[position],
    group: Group { rule: position, labels: labels.only(rules[position].group_by) },
    role: Role.new(labels, inhibitions),
  }
}
