// Runs a manager and the model through the same steps.

import alerts { EpisodeId, Escalation, Flap, Inhibition, Labels, Manager, Notice, Rule, SilenceId }
import random
import ./helpers { at, labels, matching }
import ./model {
  Flapping, Kind, Minutes, Model, Mutes, Name, Person, Quiet, Rung, Setup, Site, Told,
}

type Step = fire(Name) | clear(Name) | acknowledge(Name) | silence(Plan) | lift | wait | advance

data Plan { kind: Kind, site: Site?, delay: Minutes, length: Minutes }

type Run {
  setup: Setup,
  manager: Manager<Person>,
  model: Model,
  silences: List<SilenceId> = [],
  // What each person believes is firing, from their messages alone.
  believed: Map<(Person, Name), EpisodeId> = Map(),
  episodes: Set<EpisodeId> = Set(),
}

fn Run.new(setup: Setup) -> Run {
  rule = Rule<Person> {
    name: "all",
    pending: setup.pending * 1m,
    flap: setup.flapping.map(it => Flap {
      clears: it.clears,
      window: it.window * 1m,
      calm: it.calm * 1m,
    }),
    group_by: if setup.is_grouped_by_site { ["site"] } else { [] },
    group_wait: setup.group_wait * 1m,
    notify: [:ann],
    escalations: setup.ladder.map(rung => Escalation<Person> {
      after: rung.wait * 1m,
      notify: [rung.person],
    }),
    remind_every: if setup.reminder > 0 { setup.reminder * 1m } else { none },
  }

  inhibitions = setup.inhibitions.map(mutes => Inhibition {
    source: matching(mutes.source.name),
    target: matching(mutes.target.name),
    equal: if mutes.needs_same_site { ["site"] } else { [] },
  })

  Run { setup, manager: Manager.new([rule], at(0m), inhibitions), model: Model.new(setup) }
}

fn labels_of(name: Name) -> Labels {
  labels(if name.site is :unknown { "{name.kind}" } else { "{name.kind} site={name.site}" })
}

fn name_of(notice: Notice) -> Name {
  Name {
    kind: Kind.from_name(notice.labels.get("name") else "") else panic("no such kind"),
    site: Site.from_name(notice.labels.get("site") else "unknown") else panic("no such site"),
  }
}

fn Run.now(self) -> Moment { at(@model.now * 1m) }

fn Run.step(edit self, step: Step) {
  match step {
    :fire(name) | :clear(name) => {
      @manager.report(labels_of(name), if step is :fire(_) { :firing } else { :clear }, @now())
      @model.report(name, step is :fire(_))
    }
    :acknowledge(name) => if @believed.get((:ann, name)) is some(episode) {
      expect @manager.acknowledge([episode]) == 1
      @model.acknowledge(name)
    }
    :silence(Plan { kind, site, delay, length }) => {
      starts = @model.now + delay
      ends = starts + 1 + 3 * length
      text = if site is some(it) { "{kind} site={it}" } else { "{kind}" }

      // No alert has the label site=unknown.
      @model.silences.push(Quiet {
        kind,
        site,
        starts,
        ends: if site == :unknown { starts } else { ends },
      })

      @silences.push(@manager.silence(matching(text), at(starts * 1m), at(ends * 1m)))
    }
    :lift => if @silences.pop() is some(id) {
      _ = @manager.lift(id)
      _ = @model.silences.pop()
    }
    :wait => @model.tick()
    :advance => @advance()
  }

  // A caller who waits for next_due misses nothing.
  if not @model.due().is_empty() { expect @manager.next_due is some(due) and due <= @now() }
}

fn Run.advance(edit self) {
  var told = List<Told>(), messages = Set<(Person, Labels)>()
  notifications = @manager.advance(@now())
  for notification in notifications {
    to = notification.recipient
    expect messages.add((to, notification.group)) and not notification.notices.is_empty()
    for notice in notification.notices {
      name = name_of(notice)
      has_site = @setup.is_grouped_by_site and name.site is not :unknown
      expect notification.group == labels(if has_site { "site={name.site}" } else { "" })
      @believe(to, notice)
      since = (notice.since - at(0m)) / 1m
      told.push(Told {
        to,
        name,
        event: notice.event.name,
        level: notice.level,
        since,
        is_flapping: notice.is_flapping,
      })
    }
  }

  expected = @model.advance()
  expect Set.of(told) == expected and told.size == expected.size
  expect @manager.next_due is not some(due) or due > @now()
  var again = copy @manager
  expect again.advance(@now()).is_empty()
}

// Checks that a notice makes sense to its reader, whatever the model says.
fn Run.believe(edit self, person: Person, notice: Notice) {
  key = (person, name_of(notice))
  match notice.event {
    :announced => {
      expect @episodes.add(notice.episode)
      expect @believed.put(key, notice.episode) is none
    }
    :escalated => expect (@believed.put(key, notice.episode) else notice.episode) == notice.episode
    :reminded => expect @believed.get(key) == notice.episode
    :resolved => expect @believed.swap_remove(key) == notice.episode
  }
}

// Once everything has cleared, a caller who follows next_due resolves it all and then rests.
fn Run.finish(edit self) {
  for kind in Kind.all {
    for site in Site.all { @step(:clear(Name { kind, site })) }
  }

  for _ in 0..30 {
    if @manager.next_due is some(due) and due <= @now() { @step(:advance) }
    @step(:wait)
  }

  expect @believed.is_empty() and @manager.next_due is none
}

test "a manager agrees with the model" (setup: Setup, steps: List<Step>) {
  var run = Run(setup)
  for step in steps { run.step(step) }
  run.finish()
}

// Generated runs are short, and seldom get as far as a flap or a circle.
test "a manager agrees with the model over long runs" {
  var rng = random.new(each(0..200))
  var run = Run(draw_setup(edit rng))
  for _ in 0..400 { run.step(draw_step(edit rng)) }
  run.finish()
}

fn pick<T: Copy + Owned>(edit rng: random.Rng, choices: [T]) -> T {
  choices[rng.below(choices.size)]
}

fn draw_setup(edit rng: random.Rng) -> Setup {
  flapping = Flapping { clears: 1 + rng.below(3), window: 2 + rng.below(3), calm: rng.below(5) }
  Setup {
    pending: rng.below(3),
    flapping: if rng.below(4) > 0 { flapping } else { none },
    is_grouped_by_site: rng.below(2) == 0,
    group_wait: rng.below(3),
    ladder: List.filled_by(rng.below(4), _ => Rung {
      wait: 1 + rng.below(3),
      person: pick(edit rng, Person.all),
    }),
    reminder: rng.below(4),
    inhibitions: List.filled_by(rng.below(6), _ => Mutes {
      source: pick(edit rng, Kind.all),
      target: pick(edit rng, Kind.all),
      needs_same_site: rng.below(2) == 0,
    }),
  }
}

fn draw_step(edit rng: random.Rng) -> Step {
  name = Name { kind: pick(edit rng, Kind.all), site: pick(edit rng, Site.all) }
  match rng.below(40) {
    0..=12 => :fire(name)
    13..=23 => :clear(name)
    24..=25 => :acknowledge(name)
    26 => :silence(Plan {
      kind: name.kind,
      site: if rng.below(2) == 0 { name.site } else { none },
      delay: rng.below(3),
      length: rng.below(5),
    })
    27 => :lift
    28..=33 => :wait
    else => :advance
  }
}
