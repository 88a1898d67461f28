// An episode runs from an alert's announcement to its resolution. This keeps who has heard of one,
// and decides who hears what next.

import bytes { Bytes }
import ./rules { Rule }

// A manager gives no id out twice, but one that's restored gives out again those that were newer
// than its save.
pub type EpisodeId = distinct Int

pub type Event = announced | escalated | reminded | resolved | handed_over

pub data Episode<R: Owned> {
  id: EpisodeId,
  level: Size = 0,
  // When the wait for its next escalation or reminder began. An announcement, an escalation, a
  // reminder or the end of an acknowledgement begins it.
  timer_began: Moment,
  is_acknowledged: Bool = false,
  // Everyone who has heard of it, each of them once.
  told: List<R> = [],
}

// Saves have always had the field under this name.
pub Episode<R: Owned + Bytes<For>> is Bytes { timer_began as "told_at" }

// An acknowledgement was of the last fault, though a new one shares its episode. An unacknowledged
// episode keeps its times.
pub fn Episode.begin_new_fault(edit self, now: Moment) {
  if @is_acknowledged {
    @is_acknowledged = false
    @timer_began = now
  }
}

// Returns who hears of an event that leaves the episode at its present level.
pub fn Episode.recipients<R: Owned + Copy + Equal>(self, event: Event, rule: Rule<R>) -> List<R> {
  claim if event is not :resolved or is_audience(@told) {
    every person: R {
      result.count_of(person)
        == if event.is_for(person, @told.has(person), @level, rule) { 1 } else { 0 }
    }
  }

  match event {
    :announced | :reminded => rule.audience_so_far(@level)
    :escalated => {
      var people = rule.audience(@level, @level)
      add_people(edit people, @newcomers(rule))
      people
    }
    :handed_over => @newcomers(rule)
    :resolved => @told
  }
}

// Returns those whom the rule names for the episode's steps so far, and who haven't been told of
// it.
pub fn Episode.newcomers<R: Owned + Copy + Equal>(self, rule: Rule<R>) -> List<R> {
  claim result.is_empty() == not names_newcomer(rule, @level, @told)
  claim every person: R {
    result.count_of(person)
      == if rule.names(person, @level) and not @told.has(person) { 1 } else { 0 }
  }

  var people = rule.audience_so_far(@level)
  people.retain(person => not @told.has(person))
  people
}

// Whether somebody was told of it, and nobody is listed twice.
pub fn Episode.has_audience<R: Owned + Copy + Equal>(self) -> Bool {
  claim result == is_audience(@told)

  not @told.is_empty() and @told.all(person => @told.count(other => other == person) <= 1)
}

pub fn Episode.without_repeats<R: Owned + Copy + Equal>(self) -> Episode<R> {
  var told = List<R>()
  add_people(edit told, @told)
  Episode { ..self, told }
}

pub fn Episode.map_people<R: Owned, S: Owned, E>(self, convert: fn(R) -> S fails E) -> Episode<S>
    fails E {
  Episode {
    id: @id,
    level: @level,
    timer_began: @timer_began,
    is_acknowledged: @is_acknowledged,
    told: @told.map(convert),
  }
}

pub fn add_people<R: Owned + Copy + Equal>(edit people: List<R>, more: [R]) {
  claim people.size >= old people.size and (people.size > 0 or more.is_empty())
  claim every person: R {
    people.count_of(person)
      == max((old people).count_of(person), if more.has(person) { 1 } else { 0 })
  }

  for added in more { people.push_unique(added) }
}

// Whether its notice at `level` goes to this person. `was_told` is whether they knew of the
// episode.
pub spec fn Event.is_for<R: Owned + Copy + Equal>(
  self,
  person: R,
  was_told: Bool,
  level: Int,
  rule: Rule<R>,
) -> Bool {
  opaque

  is_newcomer = rule.names(person, level) and not was_told
  match self {
    :announced | :reminded => rule.names(person, level)
    :escalated => rule.tells(person, level) or is_newcomer
    :handed_over => is_newcomer
    :resolved => was_told
  }
}

pub spec fn knows_of<R: Owned + Copy + Equal>(episode: Episode<R>?, person: R) -> Bool {
  episode is some(open) and open.told.has(person)
}

// Whether there's somebody in the list, and nobody is there twice.
pub spec fn is_audience<R: Owned + Copy + Equal>(people: [R]) -> Bool {
  opaque

  people.size > 0 and every person: R { people.count_of(person) <= 1 }
}

// Whether the rule names someone for the steps up to `level` who isn't among those told.
pub spec fn names_newcomer<R: Owned + Copy + Equal>(rule: Rule<R>, level: Int, told: [R]) -> Bool {
  opaque

  any person: R { rule.names(person, level) and not told.has(person) }
}
