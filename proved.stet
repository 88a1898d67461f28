// Laws about several calls. This file is only here for its proofs, and users can't import it.
import ./alerts { Inhibition, Manager, Rule }

// Advancing twice to the same time produces nothing new.
pub fn second_advance_is_empty(edit manager: Manager<Text>, now: Moment) -> Bool {
  claim if now >= old manager.now { succeeds and result }

  _ = manager.advance(now)
  manager.advance(now).is_empty()
}

// Rules that were accepted are accepted again, and that produces nothing new.
pub fn second_change_is_silent(
  edit manager: Manager<Text>,
  rules: List<Rule<Text>>,
  inhibitions: List<Inhibition>,
  now: Moment,
) -> Bool {
  claim succeeds and result

  manager.replace_rules(rules, inhibitions, now) catch _ { return true }
  _ = manager.advance(now)
  manager.replace_rules(rules, inhibitions, now)
  manager.advance(now).is_empty()
}
