// The workings of `restore`.

part of alerts

// Returns the saved manager, except that it asks for an advance at once.
fn Manager.from_saved(state: Saved, parse: fn(Str) -> R?) -> Manager<R> fails BadSave {
  if not state.has_sound_ids() or state.silences.any(each => each.ends <= each.starts) {
    fail :inconsistent
  }

  rules = state.rules.map(rule => rule.map_people(text => read_recipient(text, parse)))
  var alerts = Map<Labels, Alert<R>>()
  for labels, alert in state.alerts {
    placement = Placement.find(labels, rules, state.inhibitions) else fail :inconsistent
    alerts[labels] = Alert.restore(
      alert,
      labels,
      placement,
      state.now,
      text => read_recipient(text, parse),
    ) else fail :inconsistent
  }

  Manager {
    rules,
    inhibitions: state.inhibitions,
    alerts,
    episode_count: state.episode_count,
    silence_count: state.silence_count,
    silences: state.silences,
    now: state.now,
    next_due: state.now,
  }
}

// Whether `due` could be its `next_due`, and nothing would be late.
fn Manager.can_rest_until(self, due: Moment?) -> Bool {
  claim if result and due is some(at) { at >= @now }
  claim every at: Moment {
    if result and @now <= at and is_before(at, due) {
      is_quiet(@alerts, @rules, @inhibitions, @silences, at)
    }
  }

  if due is some(at) and at <= @now { return at == @now }
  if @alerts.any((_, alert) => alert.signal.is_behind(@now)) or @find_ready().has(true) {
    return false
  }

  @find_next_due() is not some(first) or (due is some(at) and at <= first)
}

// Whether the save's `next_due` is right for the names that it was saved with. This builds a second
// manager, so `restore` only asks when that time is too late for the people whom `parse` gave.
//
// One kind of sound save is like that. Say that ann was told, the rule now names lee, and a silence
// holds back lee's handover. The saved manager rests until the silence ends, since an alert that
// has news already asks for no call at its next escalation. If `parse` reads "ann" as lee, there's
// no handover, and the restored manager does ask for that call. It's then left to advance at once.
fn has_sound_next_due(state: Saved) -> Bool fails BadSave {
  Manager<Text>.from_saved(state, name => name).can_rest_until(state.next_due)
}

fn read_recipient<R: Owned>(text: Str, parse: fn(Str) -> R?) -> R fails BadSave {
  parse(text) else fail :unknown_recipient(text)
}
