// Laws about several calls. This file is only here for its proofs, and users can't import it.
import ./alerts { Manager }

// Advancing twice to the same time produces nothing new.
pub fn second_advance_is_empty(edit manager: Manager<Text>, now: Moment) -> Bool {
  claim if now >= old manager.now { succeeds and result }

  _ = manager.advance(now)
  manager.advance(now).is_empty()
}
