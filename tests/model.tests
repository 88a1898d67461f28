// A slow, plain manager for a small world, written from the rules in README.md. It counts down a
// minute at a time, remembers every clear, and shares no code with the package.

pub type Kind = power | link | disk
pub type Site = oslo | rome
pub type Rack = upper | lower
pub type Person = ann | bo | cy
pub type People = List<Person> where not it.is_empty()
pub type Minutes = Int where 0 <= it <= 4

pub data Place { site: Site?, rack: Rack? }
pub data Name { kind: Kind, place: Place }

// A choice among a place's labels.
pub data Keys { site: Bool, rack: Bool }

// Picks alerts by their labels. What it leaves out can be anything.
pub data Pattern { kind: Kind?, place: Place }

pub data Mutes { source: Pattern, target: Pattern, same: Keys }
pub data Flapping { clears: Minutes, window: Minutes, calm: Minutes } where clears >= 1
pub data Rung { wait: Minutes, people: People } where wait >= 1

pub data Policy {
  takes: Pattern,
  pending: Minutes,
  flapping: Flapping?,
  group_by: Keys,
  group_wait: Minutes,
  first_told: People,
  ladder: List<Rung>,
  // 0 is never.
  reminder: Minutes,
}

pub data Setup { policies: List<Policy>, inhibitions: List<Mutes> }

// A name that's read as another person's from now on.
pub data Merger { leaver: Person, successor: Person }

pub data Quiet { covers: Pattern, starts: Int, ends: Int }

pub data Told {
  to: Person,
  policy: Int,
  group: Place,
  name: Name,
  event: Text,
  level: Int,
  since: Int,
  is_flapping: Bool,
  is_retired: Bool,
}

data Spell { from: Int, until: Int }

type Track {
  policy: Policy,
  policy_number: Int,
  is_reported: Bool = false,
  is_firing: Bool = false,
  is_flapping: Bool = false,
  is_retired: Bool = false,
  unchanged_for: Int = 0,
  since: Int = 0,
  clears: List<Int> = [],
  // Each stretch for which it counted as firing and then stopped, since its last resolution, long
  // break or retirement.
  spells: List<Spell> = [],
  // Who has heard of its episode. It's empty between episodes.
  informed: Set<Person> = Set(),
  level: Int = 0,
  timer_began: Int = 0,
  is_acknowledged: Bool = false,
}

pub type Model {
  setup: Setup,
  tracks: Map<Name, Track> = Map(),
  pub readonly now: Int = 0,
  pub silences: List<Quiet> = [],
}

fn Pattern.fits(self, name: Name) -> Bool {
  (@kind is none or @kind == name.kind)
    and (@place.site is none or @place.site == name.place.site)
    and (@place.rack is none or @place.rack == name.place.rack)
}

pub fn Model.new(take setup: Setup) -> Model { Model { setup } }

pub fn Model.tick(edit self) {
  @now += 1
  for _, edit track in @tracks {
    track.unchanged_for += 1
    track.settle(@now)
  }
}

// Returns false if no policy takes the alert.
pub fn Model.report(edit self, name: Name, is_reported: Bool) -> Bool {
  policy_number = @setup.policies.find_where(policy => policy.takes.fits(name)) else return false
  policy = @setup.policies[policy_number]
  edit track = @tracks.get_or_insert(name, Track { policy, policy_number })
  if track.is_reported == is_reported { return true }
  track.is_reported = is_reported
  track.unchanged_for = 0
  if not is_reported and track.is_firing and policy.flapping is some(flapping) {
    recent = 1 + track.clears.count(minute => minute > @now - flapping.window)
    track.clears.push(@now)
    if recent >= flapping.clears { track.is_flapping = true }
  }

  track.settle(@now)
  if is_reported { track.is_retired = false }
  true
}

// Returns the alerts that were retired.
pub fn Model.retire(edit self, gone: Pattern) -> List<Name> {
  retired = @tracks.filter_map((name, track) => {
    if gone.fits(name) and (track.is_reported or track.is_firing) { name } else { none }
  })

  for name in retired {
    edit track = @tracks[name]
    track.is_retired = true
    track.is_reported = false
    track.is_firing = false
    track.is_flapping = false
    track.since = @now
    track.clears.clear()
    track.spells.clear()
  }

  retired
}

// Returns the alerts that the new setup has to take and doesn't. If there are any, nothing changes.
pub fn Model.change(edit self, setup: Setup) -> List<Name> {
  dropped = @tracks.filter_map((name, track) => {
    is_live = track.is_reported or track.is_firing or track.informed.size > 0
    if is_live and not setup.policies.any(policy => policy.takes.fits(name)) { name } else { none }
  })

  if not dropped.is_empty() { return dropped }
  @setup = setup
  @tracks.retain((name, _) => setup.policies.any(policy => policy.takes.fits(name)))
  for name, edit track in @tracks {
    track.policy_number =
      setup.policies.find_where(policy => policy.takes.fits(name)) else panic("it was kept")
    policy = setup.policies[track.policy_number]
    if policy.flapping != track.policy.flapping { track.clears.clear() }
    track.policy = policy
    track.settle(@now)
  }

  []
}

pub fn Merger.rename(self, person: Person) -> Person {
  if person == @leaver { @successor } else { person }
}

pub fn Model.merge(edit self, merger: Merger) {
  for edit policy in @setup.policies { policy.merge(merger) }
  for _, edit track in @tracks {
    track.policy.merge(merger)
    track.informed = Set.of(track.informed.map(person => merger.rename(person)))
  }
}

fn Policy.merge(edit self, merger: Merger) {
  @first_told = @first_told.map(person => merger.rename(person))
  for edit rung in @ladder {
    rung.people = rung.people.map(person => merger.rename(person))
  }
}

fn Track.settle(edit self, now: Int) {
  if @unchanged_for >= (@policy.flapping?.calm else 0) { @is_flapping = false }
  has_waited = @is_firing or @informed.size > 0 or @unchanged_for >= @policy.pending
  is_firing = @is_flapping or (@is_reported and has_waited)
  if @is_firing and not is_firing { @spells.push(Spell { from: @since, until: now }) }
  is_in_break = not (@is_firing and is_firing)
  if is_in_break and @spells.last() is some(last) and now - last.until >= @policy.group_wait {
    @spells.clear()
  }

  is_back = is_firing and not @is_firing
  if is_back and @is_acknowledged and (@is_retired or now >= @since + @policy.group_wait) {
    @is_acknowledged = false
    @timer_began = now
  }

  if is_firing != @is_firing { @since = now }
  @is_firing = is_firing
}

pub fn Model.acknowledge(edit self, name: Name) { @tracks[name].is_acknowledged = true }

fn Model.points_at(self, source: Name, target: Name) -> Bool {
  (a, b) = (source.place, target.place)
  @setup.inhibitions.any(rule => {
    rule.source.fits(source)
      and rule.target.fits(target)
      and (not rule.same.site or (a.site is not none and a.site == b.site))
      and (not rule.same.rack or (a.rack is not none and a.rack == b.rack))
  })
}

fn Model.leads_to(self, start: Name, goal: Name) -> Bool {
  var reached = Set.of([start])
  for _ in 0..@tracks.size {
    for name, track in @tracks {
      is_in_play = track.is_firing or track.informed.size > 0
      if is_in_play and reached.any(source => @points_at(source, name)) { reached.add(name) }
    }
  }

  reached.has(goal)
}

fn Model.is_muted(self, name: Name) -> Bool {
  is_silenced =
    @silences.any(quiet => quiet.covers.fits(name) and quiet.starts <= @now < quiet.ends)
  is_silenced or @tracks.any((source, track) => {
    track.is_firing and @points_at(source, name) and not @leads_to(name, source)
  })
}

fn Track.news(self, now: Int) -> Text? {
  if @informed.is_empty() {
    return if @is_firing { "announced" } else { none }
  }

  if not @is_firing { return "resolved" }
  if @is_acknowledged { return none }
  if @policy.ladder.get(@level) is some(rung) {
    if now >= @timer_began + rung.wait { return "escalated" }
  } else if @policy.reminder > 0 and now >= @timer_began + @policy.reminder {
    return "reminded"
  }

  if @informed.has_all(@named()) { none } else { "handed_over" }
}

// Everyone who is told first, or at a rung that has been reached.
fn Track.named(self) -> Set<Person> {
  var people = Set.of(@policy.first_told)
  for rung in @policy.ladder.first_items(@level) { people.extend(rung.people) }
  people
}

// An announcement's wait reaches back over every break that was short by the wait of its time.
fn Track.waits_from(self, event: Str) -> Int {
  if event == "announced" and @spells.first() is some(spell) { spell.from } else { @since }
}

fn Model.group_of(self, name: Name) -> (Int, Place) {
  track = @tracks[name]
  site = if track.policy.group_by.site { name.place.site } else { none }
  rack = if track.policy.group_by.rack { name.place.rack } else { none }
  (track.policy_number, Place { site, rack })
}

// Returns what would go out now, without sending it.
pub fn Model.due(self) -> List<(Name, Text)> {
  audible = @tracks.filter_map((name, track) => {
    event = try track.news(@now)
    if @is_muted(name) { none } else { (name, event) }
  })

  audible.filter(((name, _)) => audible.any(((other, event)) => {
    is_urgent = event == "escalated" or event == "reminded" or event == "handed_over"
    track = @tracks[other]
    @group_of(other) == @group_of(name)
      and (is_urgent
        or track.is_retired
        or @now >= track.waits_from(event) + track.policy.group_wait)
  }))
}

pub fn Model.advance(edit self) -> Set<Told> {
  var told = Set<Told>()
  due = @due()
  for (name, event) in due {
    (policy, group) = @group_of(name)
    edit track = @tracks[name]
    if event == "escalated" { track.level += 1 }
    newcomers = track.named().difference(track.informed)
    people = match event {
      "escalated" => newcomers.union(Set.of(track.policy.ladder[track.level - 1].people))
      "handed_over" => newcomers
      "resolved" => copy track.informed
      else => track.named()
    }

    (level, since) = (track.level, track.since)
    (is_flapping, is_retired) = (track.is_flapping, track.is_retired)
    for to in people {
      told.add(Told { to, policy, group, name, event, level, since, is_flapping, is_retired })
    }

    track.informed.add_all(people)
    if event != "handed_over" { track.timer_began = @now }
    if event == "resolved" {
      track.level = 0
      track.informed.clear()
      track.spells.clear()
      track.is_acknowledged = false
    }
  }

  told
}
