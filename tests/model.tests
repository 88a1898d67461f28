// A slow, plain manager for a small world, written from the rules in README.md. It counts down a
// minute at a time, remembers every clear, and shares no code with the package.

pub type Kind = power | link | disk
pub type Site = oslo | rome | unknown
pub type Person = ann | bo | cy
pub type People = List<Person> where not it.is_empty()
pub type Minutes = Int where 0 <= it <= 4

pub data Name { kind: Kind, site: Site }
pub data Mutes { source: Kind, target: Kind, needs_same_site: Bool }
pub data Flapping { clears: Minutes, window: Minutes, calm: Minutes } where clears >= 1
pub data Rung { wait: Minutes, people: People } where wait >= 1

pub data Policy {
  // With none, it takes every kind.
  kind: Kind?,
  pending: Minutes,
  flapping: Flapping?,
  is_grouped_by_site: Bool,
  group_wait: Minutes,
  first_told: People,
  ladder: List<Rung>,
  // 0 is never.
  reminder: Minutes,
}

pub data Setup { policies: List<Policy>, inhibitions: List<Mutes> }

// A silence with no site covers them all.
pub data Quiet { kind: Kind, site: Site?, starts: Int, ends: Int }

pub data Told {
  to: Person,
  policy: Int,
  // The labels that the group shares.
  site: Site,
  name: Name,
  event: Text,
  level: Int,
  since: Int,
  is_flapping: Bool,
}

type Track {
  policy: Policy,
  policy_number: Int,
  is_reported: Bool = false,
  is_firing: Bool = false,
  is_flapping: Bool = false,
  unchanged_for: Int = 0,
  since: Int = 0,
  clears: List<Int> = [],
  // Who was told first, and then at each rung that was reached. It's empty between episodes.
  informed: List<People> = [],
  told_at: Int = 0,
  is_acknowledged: Bool = false,
}

pub type Model {
  setup: Setup,
  tracks: Map<Name, Track> = Map(),
  pub readonly now: Int = 0,
  pub silences: List<Quiet> = [],
}

pub fn Model.new(take setup: Setup) -> Model { Model { setup } }

pub fn Model.tick(edit self) {
  @now += 1
  for _, edit track in @tracks {
    track.unchanged_for += 1
    track.settle(@now)
  }
}

// Returns false if no policy takes the alert.
pub fn Model.report(edit self, name: Name, is_reported: Bool) -> Bool {
  policy_number = @setup.policies.find_where(policy => (policy.kind else name.kind) == name.kind)
    else return false
  policy = @setup.policies[policy_number]
  edit track = @tracks.get_or_insert(name, Track { policy, policy_number })
  if track.is_reported == is_reported { return true }
  track.is_reported = is_reported
  track.unchanged_for = 0
  if not is_reported and track.is_firing and policy.flapping is some(flapping) {
    recent = 1 + track.clears.count(minute => minute > @now - flapping.window)
    track.clears.push(@now)
    if recent >= flapping.clears { track.is_flapping = true }
  }

  track.settle(@now)
  true
}

fn Track.settle(edit self, now: Int) {
  if @policy.flapping is some(flapping) and @unchanged_for >= flapping.calm { @is_flapping = false }
  has_waited = @is_firing or @informed.size > 0 or @unchanged_for >= @policy.pending
  is_firing = @is_flapping or (@is_reported and has_waited)
  if is_firing != @is_firing { @since = now }
  @is_firing = is_firing
}

pub fn Model.acknowledge(edit self, name: Name) { @tracks[name].is_acknowledged = true }

fn Model.points_at(self, source: Name, target: Name) -> Bool {
  is_same_site = source.site == target.site and source.site != :unknown
  @setup.inhibitions.any(rule => {
    rule.source == source.kind
      and rule.target == target.kind
      and (is_same_site or not rule.needs_same_site)
  })
}

fn Model.leads_to(self, start: Name, goal: Name) -> Bool {
  var reached = Set.of([start])
  for _ in 0..@tracks.size {
    for name, track in @tracks {
      is_in_play = track.is_firing or track.informed.size > 0
      if is_in_play and reached.any(source => @points_at(source, name)) { reached.add(name) }
    }
  }

  reached.has(goal)
}

fn Model.is_muted(self, name: Name) -> Bool {
  is_silenced = @silences.any(quiet => {
    quiet.kind == name.kind
      and (quiet.site else name.site) == name.site
      and quiet.starts <= @now < quiet.ends
  })

  is_silenced or @tracks.any((source, track) => {
    track.is_firing and @points_at(source, name) and not @leads_to(name, source)
  })
}

fn Track.news(self, now: Int) -> Text? {
  if @informed.is_empty() {
    return if @is_firing { "announced" } else { none }
  }

  if not @is_firing { return "resolved" }
  if @is_acknowledged { return none }
  if @policy.ladder.get(@informed.size - 1) is some(rung) {
    return if now >= @told_at + rung.wait { "escalated" } else { none }
  }

  if @policy.reminder > 0 and now >= @told_at + @policy.reminder { "reminded" } else { none }
}

fn Model.group_of(self, name: Name) -> (Int, Site) {
  track = @tracks[name]
  (track.policy_number, if track.policy.is_grouped_by_site { name.site } else { :unknown })
}

// Returns what would go out now, without sending it.
pub fn Model.due(self) -> List<(Name, Text)> {
  audible = @tracks.filter_map((name, track) => {
    event = try track.news(@now)
    if @is_muted(name) { none } else { (name, event) }
  })

  audible.filter(((name, _)) => audible.any(((other, event)) => {
    is_urgent = event == "escalated" or event == "reminded"
    @group_of(other) == @group_of(name)
      and (is_urgent or @now >= @tracks[other].since + @tracks[other].policy.group_wait)
  }))
}

pub fn Model.advance(edit self) -> Set<Told> {
  var told = Set<Told>()
  due = @due()
  for (name, event) in due {
    (policy, site) = @group_of(name)
    edit track = @tracks[name]
    if event == "announced" { track.informed.push(track.policy.first_told) }
    if event == "escalated" {
      track.informed.push(track.policy.ladder[track.informed.size - 1].people)
    }

    level = track.informed.size - 1
    (since, is_flapping) = (track.since, track.is_flapping)
    for people in track.informed[if event == "escalated" { level } else { 0 }..] {
      for to in people {
        told.add(Told { to, policy, site, name, event, level, since, is_flapping })
      }
    }

    track.told_at = @now
    if event == "resolved" {
      track.informed.clear()
      track.is_acknowledged = false
    }
  }

  told
}
