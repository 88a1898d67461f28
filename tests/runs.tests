// Runs a manager and the model through the same steps.

import alerts {
  EmptySilence, EpisodeId, Escalation, Flap, Inhibition, Labels, Manager, Matcher, NoRule, Notice,
  Notification, Report, Rule, SilenceId,
}
import random
import ./helpers { at, labels, matching }
import ./model {
  Flapping, Keys, Kind, Merger, Minutes, Model, Mutes, Name, Pattern, People, Person, Place, Policy,
  Quiet, Rack, Rung, Setup, Site, Told,
}

type Step =
  | fire(Name)
  | clear(Name)
  | retire(Pattern)
  | acknowledge(Name)
  | silence(Plan)
  | lift(Position)
  | change(Setup)
  | merge(Merger)
  | wait
  | advance

// Counts back from the latest silence.
type Position = Int where 0 <= it <= 2

// A silence may have started, or even ended, before it's added.
type Offset = Int where -4 <= it <= 4

data Plan { covers: Pattern, delay: Offset, length: Minutes }

type Run {
  manager: Manager<Person>,
  model: Model,
  // The ids of the model's silences.
  silences: List<SilenceId> = [],
  reported: Set<Name> = Set(),
  // The alerts that haven't been reported as firing since they were retired.
  retired: Set<Name> = Set(),
  // What each person believes is firing, from their messages alone.
  believed: Map<(Person, Name), EpisodeId> = Map(),
  // No id is used for two alerts, or announced to anyone twice.
  episodes: Map<EpisodeId, Name> = Map(),
  announcements: Set<(Person, EpisodeId)> = Set(),
  // Only after a change of rules can a reminder be the first that someone hears of an episode.
  has_changed: Bool = false,
  // What the latest advance returned.
  sent: List<Notification<Person>> = [],
}

// A rule's name is its policy's position.
fn rule_of(policy: Policy, number: Int) -> Rule<Person> {
  Rule {
    name: "{number}",
    matchers: matchers_of(policy.takes),
    pending: policy.pending * 1m,
    flap: policy.flapping.map(it => Flap {
      clears: it.clears,
      window: it.window * 1m,
      calm: it.calm * 1m,
    }),
    group_by: label_names(policy.group_by),
    group_wait: policy.group_wait * 1m,
    notify: policy.first_told,
    escalations: policy.ladder.map(rung => Escalation<Person> {
      after: rung.wait * 1m,
      notify: rung.people,
    }),
    remind_every: if policy.reminder > 0 { policy.reminder * 1m } else { none },
  }
}

fn rules_of(setup: Setup) -> List<Rule<Person>> {
  List.filled_by(setup.policies.size, number => rule_of(setup.policies[number], number))
}

fn inhibitions_of(setup: Setup) -> List<Inhibition> {
  setup.inhibitions.map(mutes => Inhibition {
    source: matchers_of(mutes.source),
    target: matchers_of(mutes.target),
    equal: label_names(mutes.same),
  })
}

fn Run.new(setup: Setup) -> Run {
  Run {
    manager: Manager.new(rules_of(setup), at(0m), inhibitions_of(setup)),
    model: Model.new(setup),
  }
}

fn label_names(keys: Keys) -> List<Text> {
  var names = List<Text>()
  if keys.site { names.push("site") }
  if keys.rack { names.push("rack") }
  names
}

fn text_of(place: Place) -> Text {
  site = place.site.map(it => "site={it}") else ""
  rack = place.rack.map(it => "rack={it}") else ""
  "{site} {rack}"
}

fn labels_of(name: Name) -> Labels { labels("{name.kind} {text_of(name.place)}") }

fn matchers_of(pattern: Pattern) -> List<Matcher> {
  matching("{pattern.kind?.name else ""} {text_of(pattern.place)}")
}

fn name_of(notice: Notice) -> Name {
  kind = Kind.from_name(notice.labels.get("name") else "") else panic("no such kind")
  Name { kind, place: place_of(notice.labels) }
}

fn place_of(given: Labels) -> Place {
  Place {
    site: Site.from_name(given.get("site") else ""),
    rack: Rack.from_name(given.get("rack") else ""),
  }
}

fn Run.now(self) -> Moment { at(@model.now * 1m) }

fn Run.believed_episode(self, name: Name) -> EpisodeId? {
  for person in Person.all {
    if @believed.get((person, name)) is some(episode) { return episode }
  }

  none
}

fn Run.step(edit self, step: Step) {
  was_due = @manager.next_due
  match step {
    :fire(name) | :clear(name) => {
      report: Report = if step is :fire(_) { :firing } else { :clear }
      if @model.report(name, report is :firing) {
        @manager.report(labels_of(name), report, @now())
        _ = @reported.add(name)
        if report is :firing { _ = @retired.swap_remove(name) }
      } else {
        expect @manager.report(labels_of(name), report, @now()) fails NoRule { .. }
      }
    }
    :retire(gone) => {
      retired = @model.retire(gone)
      expect @manager.retire(matchers_of(gone), @now()) == retired.size
      @retired.extend(retired)
    }
    :acknowledge(name) => if @believed_episode(name) is some(episode) {
      expect @manager.acknowledge([episode]) == 1
      @model.acknowledge(name)
    }
    :silence(plan) => @silence(plan)
    :lift(back) => if back < @silences.size { @lift(@silences.size - 1 - back) }
    :change(setup) => @change(setup)
    :merge(merger) => @merge(merger)
    :wait => @model.tick()
    :advance => @advance()
  }

  // A caller who waits for next_due misses nothing.
  if not @model.due().is_empty() { expect @manager.next_due is some(due) and due <= @now() }

  // No call asks for an advance to a time that has passed.
  expect @manager.next_due == was_due or not @is_asked_to_go_back()
}

fn Run.is_asked_to_go_back(self) -> Bool { @manager.next_due is some(due) and due < @now() }

fn Run.silence(edit self, plan: Plan) {
  starts = @model.now + plan.delay
  ends = starts + 1 + 3 * plan.length
  id = @manager.silence(
    matchers_of(plan.covers),
    at(starts * 1m),
    at(ends * 1m),
    @now(),
  ) catch EmptySilence(_) {
    expect ends <= @model.now
    return
  }

  expect ends > @model.now and not @is_asked_to_go_back()
  @model.silences.push(Quiet { covers: plan.covers, starts, ends })
  @silences.push(id)
}

fn Run.lift(edit self, position: Int) {
  has_ended = @model.silences.remove(position).ends <= @model.now
  expect @manager.lift(@silences.remove(position), @now()) == not has_ended
  expect not @is_asked_to_go_back()
}

fn Run.change(edit self, setup: Setup) {
  dropped = @model.change(setup).map(labels_of)
  @manager.replace_rules(rules_of(setup), inhibitions_of(setup), @now()) catch e {
    expect e is NoRule(refusal) and dropped.has(refusal.labels)
    return
  }

  expect dropped.is_empty()
  @has_changed = true
}

// Restarts, and reads one person's name as another's, who then knows all that either did.
fn Run.merge(edit self, merger: Merger) {
  data = @manager.save(it => it.name)
  @manager = Manager<Person>.restore(data, text => merger.rename(try Person.from_name(text)))
  @model.merge(merger)
  @believed =
    Map.of_pairs(@believed.map((key, episode) => ((merger.rename(key.0), key.1), episode)))
}

fn Run.advance(edit self) {
  var told = List<Told>(), messages = Set<(Person, Text, Labels)>()
  notifications = @manager.advance(@now())
  @sent = notifications
  for notification in notifications {
    to = notification.recipient
    group = place_of(notification.group)
    expect notification.group == labels(text_of(group))
    expect messages.add((to, notification.rule, notification.group))
    expect not notification.notices.is_empty()
    for notice in notification.notices {
      name = name_of(notice)
      @believe(to, notice)
      since = (notice.since - at(0m)) / 1m
      told.push(Told {
        to,
        policy: notification.rule.to_int() else panic("no such rule"),
        group,
        name,
        event: notice.event.name,
        level: notice.level,
        since,
        is_flapping: notice.is_flapping,
        is_retired: notice.is_retired,
      })
    }
  }

  // An episode is open exactly when somebody believes that it is.
  for name in @reported {
    expect @manager.open_episode(labels_of(name)) == @believed_episode(name)
  }

  expected = @model.advance()
  expect Set.of(told) == expected and told.size == expected.size
  expect @manager.next_due is not some(due) or due > @now()
  var again = copy @manager
  expect again.advance(@now()).is_empty()
}

// Checks that a notice makes sense to its reader, whatever the model says.
fn Run.believe(edit self, person: Person, notice: Notice) {
  key = (person, name_of(notice))
  expect notice.is_retired == @retired.has(key.1)
  expect notice.event is :resolved or not notice.is_retired
  match notice.event {
    :announced => {
      expect @announcements.add((person, notice.episode))
      expect (@episodes.put(notice.episode, key.1) else key.1) == key.1
      expect @believed.put(key, notice.episode) is none
    }
    :escalated => expect (@believed.put(key, notice.episode) else notice.episode) == notice.episode
    :handed_over => expect @believed.put(key, notice.episode) is none
    :reminded => {
      is_newcomer = @has_changed and not @believed.has(key)
      if is_newcomer { @believed[key] = notice.episode }
      expect @believed.get(key) == notice.episode
    }
    :resolved => expect @believed.swap_remove(key) == notice.episode
  }
}

// Once everything has cleared, a caller who follows next_due resolves it all and then rests.
fn Run.finish(edit self) {
  for name in @reported.keys() { @step(:clear(name)) }

  for _ in 0..30 {
    if @manager.next_due is some(due) and due <= @now() { @step(:advance) }
    @step(:wait)
  }

  expect @believed.is_empty() and @manager.next_due is none
}

fn compare_with_model(setup: Setup, steps: [Step]) {
  var run = Run(setup)
  for step in steps { run.step(step) }
  run.finish()
}

test "a manager agrees with the model" (setup: Setup, steps: List<Step>) {
  compare_with_model(setup, steps)
}

// Generated runs are short, and seldom get as far as a flap or a circle.
test "a manager agrees with the model over long runs" {
  (setup, steps) = draw_long_run(each(0..200))
  compare_with_model(setup, steps)
}

test "a manager agrees with the model over long runs whose rules change" {
  (setup, steps) = draw_long_run(each(0..200), change_odds: 12)
  compare_with_model(setup, steps)
}

test "a manager agrees with the model over long runs in which saved names become one person" {
  (setup, steps) = draw_long_run(each(0..200), change_odds: 12, merge_odds: 12)
  compare_with_model(setup, steps)
}

// Takes each step in two runs, and saves and restores the second one's manager after it.
fn compare_with_restarts(setup: Setup, steps: [Step]) {
  var original = Run(setup), restored = Run(setup)
  for step in steps {
    original.step(step)
    restored.step(step)
    data = restored.manager.save(it => it.name)
    restored.manager = Manager<Person>.restore(data, Person.from_name)
    expect restored.sent == original.sent
    expect restored.manager.next_due == original.manager.next_due
    expect restored.manager.silences == original.manager.silences
  }

  restored.finish()
}

test "a restored manager sends just what the original does" (setup: Setup, steps: List<Step>) {
  compare_with_restarts(setup, steps)
}

test "a restored manager sends just what the original does over long runs" {
  (setup, steps) = draw_long_run(each(0..100), change_odds: 30)
  compare_with_restarts(setup, steps)
}

// Returns a setup and 400 ordinary steps. One in `change_odds` of those comes after a change of
// rules, and one in `merge_odds` before two names become one person.
fn draw_long_run(
  seed: Int,
  change_odds: Int? = none,
  merge_odds: Int? = none,
) -> (Setup, List<Step>) {
  var rng = random.new(seed), steps = List<Step>()
  first_setup = draw_setup(edit rng)
  names = draw_names(edit rng)
  var setup = first_setup
  for _ in 0..400 {
    if change_odds is some(odds) and rng.below(odds) == 0 {
      setup = draw_change(edit rng, setup)
      steps.push(:change(setup))
    }

    steps.push(draw_step(edit rng, names))
    if merge_odds is some(odds) and rng.below(odds) == 0 {
      leaver = pick(edit rng, Person.all)
      steps.push(:merge(Merger { leaver, successor: pick(edit rng, Person.all) }))
    }
  }

  (first_setup, steps)
}

// With few alerts, each of them changes often enough to flap.
fn draw_names(edit rng: random.Rng) -> List<Name> {
  List.filled_by(3 + rng.below(10), _ => {
    Name { kind: pick(edit rng, Kind.all), place: draw_place(edit rng, 6) }
  })
}

fn pick<T: Copy + Owned>(edit rng: random.Rng, choices: [T]) -> T {
  choices[rng.below(choices.size)]
}

// Each label is there `eighths` of the time.
fn draw_place(edit rng: random.Rng, eighths: Int) -> Place {
  Place {
    site: if rng.below(8) < eighths { pick(edit rng, Site.all) } else { none },
    rack: if rng.below(8) < eighths { pick(edit rng, Rack.all) } else { none },
  }
}

fn draw_pattern(edit rng: random.Rng) -> Pattern {
  kind = if rng.below(6) > 0 { pick(edit rng, Kind.all) } else { none }
  Pattern { kind, place: draw_place(edit rng, 1) }
}

fn draw_keys(edit rng: random.Rng) -> Keys {
  Keys { site: rng.below(2) == 0, rack: rng.below(2) == 0 }
}

fn draw_people(edit rng: random.Rng) -> People {
  List.filled_by(1 + rng.below(2), _ => pick(edit rng, Person.all))
}

fn draw_policy(edit rng: random.Rng, takes: Pattern) -> Policy {
  flapping = Flapping { clears: 1 + rng.below(3), window: 2 + rng.below(3), calm: rng.below(5) }
  Policy {
    takes,
    pending: rng.below(3),
    flapping: if rng.below(4) > 0 { flapping } else { none },
    group_by: draw_keys(edit rng),
    group_wait: rng.below(5),
    first_told: draw_people(edit rng),
    ladder: List.filled_by(rng.below(4), _ => Rung {
      wait: 1 + rng.below(3),
      people: draw_people(edit rng),
    }),
    reminder: rng.below(4),
  }
}

fn draw_setup(edit rng: random.Rng) -> Setup {
  var policies = List<Policy>()
  for _ in 0..rng.below(3) {
    takes = draw_pattern(edit rng)
    policies.push(draw_policy(edit rng, takes))
  }

  policies.push(draw_policy(edit rng, Pattern {
    kind: none,
    place: Place { site: none, rack: none },
  }))

  Setup {
    policies,
    inhibitions: List.filled_by(rng.below(8), _ => Mutes {
      source: draw_pattern(edit rng),
      target: draw_pattern(edit rng),
      same: draw_keys(edit rng),
    }),
  }
}

// Returns the same setup, a new one, one that may leave alerts out, or one with the same flaps.
fn draw_change(edit rng: random.Rng, take setup: Setup) -> Setup {
  match rng.below(6) {
    0 => {}
    1..=2 => setup = draw_setup(edit rng)
    3 => _ = setup.policies.pop()
    else => for edit policy in setup.policies {
      policy = Policy { ..draw_policy(edit rng, policy.takes), flapping: policy.flapping }
    }
  }

  setup
}

fn draw_step(edit rng: random.Rng, names: [Name]) -> Step {
  name = pick(edit rng, names)
  match rng.below(41) {
    0..=12 => :fire(name)
    13..=23 => :clear(name)
    24..=25 => :acknowledge(name)
    26 => :silence(Plan {
      covers: draw_pattern(edit rng),
      delay: rng.below(6) - 3,
      length: rng.below(5),
    })
    27 => :lift(rng.below(3))
    28..=33 => :wait
    34 => :retire(draw_pattern(edit rng))
    else => :advance
  }
}
