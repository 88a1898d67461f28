// Finds the next time at which something falls due. A deadline of none never comes.

pub spec fn is_before(at: Moment, deadline: Moment?) -> Bool {
  deadline is not some(due) or at < due
}

// Returns `candidate` if it's after `now` and before `due`, and otherwise `due`.
pub fn upcoming(due: Moment?, candidate: Moment?, now: Moment) -> Moment? {
  at = candidate else return due
  if at <= now { due } else { min(at, due else at) }
}
