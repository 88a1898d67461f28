# alerts
A Stet package that turns a noisy stream of firing and clearing reports into the notifications that people should receive. It reads no clock and sends nothing. You give it rules, reports and the time, and deliver what comes back.

## A first program
Add it to your project with `stet add PATH/TO/THIS/FOLDER ops/alerts`.

```stet
import ops/alerts { Escalation, Flap, Labels, Manager, Matcher, Rule }

type Team = on_call | lead  // A recipient is any type of yours that can be compared and copied.

fn main() {
  rule = Rule<Team> {
    name: "servers",
    matchers: [Matcher.equals("severity", "page")],
    pending: 2m,
    flap: Flap { clears: 3, window: 30m, calm: 10m },
    group_by: ["site"],
    group_wait: 30s,
    notify: [:on_call],
    escalations: [Escalation { after: 15m, notify: [:lead] }],
    remind_every: 1h,
  }

  var manager = Manager.new([rule], Clock.now())
  disk = Labels.of([("alert", "disk_full"), ("site", "oslo"), ("severity", "page")])

  // The wall clock can step back, and the manager refuses a time before its latest.
  manager.report(disk, :firing, max(Clock.now(), manager.now))

  // A real program sleeps until `due` or its next report, and passes the real time.
  while manager.next_due is some(due) {
    for message in manager.advance(due) {
      for notice in message.notices {
        Console.print("{message.recipient}: {notice.event} {notice.labels}")
      }

      if message.recipient is :lead { _ = manager.acknowledge(message.episodes()) }
    }
  }
}
```
It prints:
```text
on_call: announced alert=disk_full severity=page site=oslo
lead: escalated alert=disk_full severity=page site=oslo
```
demo/main.stet is a night at a cold store, with a silence, an inhibition and a flap.

## The calls
| Call | What it does |
|-|-|
| `Manager.new(rules, now, inhibitions)` | Makes a manager. The inhibitions are optional. |
| `report(labels, :firing or :clear, now)` | Records an alert's state, which lasts until you report the opposite. It fails with `NoRule` if no rule matches. |
| `advance(now)` | Returns the notifications that are due, one for each group and recipient. It counts them as delivered, so retrying is up to you. |
| `next_due` | When to call `advance` next, or none. Read it again after every call. It may be early, but is never late. |
| `acknowledge(episodes)` | Stops those episodes from escalating, until there's a new fault. Ids come from notices, or from `open_episode(labels)`. |
| `retire(matchers, now)` | Clears the matching alerts of equipment that's gone, returns how many, and sends nothing itself. |
| `silence(matchers, starts, ends, now)` | Mutes matching alerts until just before `ends`, and returns an id. `silences` lists them. |
| `lift(id, now)` | Ends a silence early. If it's unknown or has ended by `now`, this returns false and asks for no further advance. |
| `replace_rules(rules, inhibitions, now)` | Replaces all of both, and sends nothing itself. It fails with `NoRule` if no new rule matches an alert that's reported as firing, counts as firing or has an open episode. Other unmatched alerts are forgotten. |
| `save(write)` | Returns the whole manager as bytes, and changes nothing. `write` gives a recipient as text. |
| `Manager<R>.restore(data, parse)` | Returns the manager that was saved, at its saved time. `parse` gives the recipient for a text, or none. |

`report`, `retire`, `silence`, `lift`, `advance` and `replace_rules` move `manager.now` on to `now`. If it would go back, they fail with `TimeWentBack`, ahead of any other error. So take `now` from your own clock and not from a sensor's, since one time far in the future would have every later call refused.

## How it decides
- **Matching.** An alert is its set of labels, and follows the first rule whose matchers all accept it. A `Matcher` asks that a label be `:one_of` some values, be `:none_of` them, `:starts_with` a prefix, or be `:present` or `:absent`. Only `:none_of` and `:absent` accept a missing label. Text is compared exactly, and an empty list of matchers accepts everything.
- **Pending.** An alert counts as firing once it has fired for `pending` without a break.
- **Flapping.** If a firing alert clears `clears` times in less than `window`, it's held as firing until its reports have gone unchanged for `calm`.
- **Grouping.** A rule's alerts that agree on the `group_by` labels share notifications. An announcement or a resolution waits up to `group_wait` for the others. A resolution's wait begins when its alert last began to count as clear, and an announcement's when it first counts as firing.
- **Breaks.** A break runs from when an alert stops counting as firing until it counts again, so it includes any new pending period. Breaks that are shorter than `group_wait` don't restart the wait for an announcement, however many there are, even under a mute. A longer one does, as does one of exactly `group_wait`, or a resolution. During a break the alert isn't announced and hurries nobody. If its wait ran out meanwhile, it's due as soon as it counts again, and if it never does, nothing is said. A notice's `since` is when the alert last began to count as firing, or as clear.
- **Escalation.** Each step goes out `after` the one before it did. After the last, `remind_every` reminds everyone whom the rule names. Without it, nothing more is said until the resolution.
- **Episodes.** An episode runs from an announcement to its resolution, which goes to everyone who was told. If the alert fires again before that has gone out, the episode continues, with no new pending period.
- **Acknowledgements.** One ends when there's a new fault: its alert counts as firing again after being retired, or after a break of `group_wait` or longer, by the rule in force when it fires. That goes for one given during the break too, muted or not. It's still the same episode, with its id, level and people. The wait for its next escalation or reminder begins at that firing, any newcomers are handed it, and it can be acknowledged again. A shorter break keeps the acknowledgement, though with a `group_wait` of 0 no break is shorter. An unacknowledged episode keeps its times.
- **Inhibition.** An `Inhibition { source, target, equal }` mutes each target while a source counts as firing, if both have the `equal` labels and agree on them. Alerts that inhibit each other in a circle don't mute each other, so all of them are heard. They still mute alerts outside the circle, and can be muted from outside it. An alert that has cleared inhibits nothing, but completes a circle until its resolution has gone out.

**Inhibition can hide a steady fault for good, with nothing silenced.** A source inhibits as soon as it counts as firing, even if it's never announced. So if three power alerts take turns to fire for 20 s each under a `group_wait` of 30 s, nobody hears of them, or of a disk that they inhibit. Any one of these avoids it:
- **Have the sources announced.** Give their rule a `group_wait` that's shorter than a turn. Or give it a `flap` whose `window` holds `clears` of one source's clears, and whose `calm` is longer than `group_wait`, such as 3 clears in 30 minutes with a calm of 10. The disk stays muted, but someone hears of the power.
- **Keep them from counting.** Give their rule a `pending` that's longer than a turn, and they inhibit nothing.
- **Narrow the inhibition.** With `equal: ["host"]`, other hosts' power can't mute the disk.

**A new fault in an open episode can go unheard,** since there's no second announcement. With no escalation left, no reminders and no newcomers, nothing is sent until its resolution. To hear of it, give the rule a `remind_every`.

Some faults that come and go are still never announced:
- **One that never fires for the whole of `pending`.** Only a shorter `pending` helps, since such blips don't count toward a flap.
- **One that always stops before its wait has run, and then has a break of `group_wait` or longer,** such as 10 s of firing in every minute under a wait of 30 s. If `pending` is as long as `group_wait`, every break is that long. Such a fault inhibits others whenever it counts, but is heard only if its group's other news goes out just then. To hear of it, make `group_wait` shorter than the time for which it counts. Or give the rule a `flap` whose `window` is long enough to hold `clears` of its clears, and whose `calm` is longer than `group_wait`.

## Retiring equipment
Nothing reports a host's alerts clear once it's out of service. `manager.retire([Matcher.equals("host", "a")], now)` retires each matching alert that's reported as firing or counts as firing. With no matchers, that's all of them.
- **It's clear from `now`.** Any pending period, flap or wait for its announcement ends there. Neither its earlier clears nor the retiring count toward a flap.
- **If it was announced,** its resolution goes out at the next `advance`, which is due at once. It doesn't wait for its group, and takes the group's waiting news with it. That notice has `is_retired`, and no other does, so you can tell people that the equipment is gone and not that it was mended.
- **A mute still holds the resolution back** until it lifts. If you silenced the host first, `lift` that silence to have people told now.
- **It isn't a ban.** A later report that the alert is firing is taken as it would be after a clear, except that it always ends an acknowledgement. The alert is then no longer retired. So stop the source first.

## Changing the rules
Each alert goes over to the first new rule that matches it, name and group included. Silences, episodes, ids, levels and acknowledgements are kept. Giving the same rules and inhibitions again changes nothing that anyone hears.
- **Times.** Time up to the change runs by the old rules. Each pending period, calm, break, wait of unsent news, and time to an escalation or a reminder that's under way keeps its start and takes its new length, but ends no earlier than the change. If the rule has fewer escalations than an episode's level, the episode has been through them all.
- **Flaps.** If an alert's flap settings differ, its earlier clears no longer count. With none, it stops flapping at the change.
- **People who leave.** Escalations and reminders go to those whom the current rule names. Anyone else who was told of the episode gets only its resolution.
- **Newcomers.** Those whom the rule names for the episode's steps so far, and who haven't been told of it, get a `:handed_over` notice with its id and level. That waits until the alert counts as firing and isn't muted, and is never sent while the episode is acknowledged. It doesn't wait for its group, or move the next escalation or reminder. If one of those is due in the same advance, newcomers get that instead.

## Restarting
This program starts afresh for each report, and keeps its manager in a file. Its first argument says who is on duty. Runs that overlap wait for each other.

```stet
import io
import ops/alerts { Labels, Manager, Report, Rule }

type Team = on_call | lead

fn load(rules: List<Rule<Team>>) -> Manager<Team> {
  data = io.read("alerts.saved") catch e {
    if e.reason is :missing { return Manager.new(rules, Clock.now()) }
    fail e
  }

  Manager<Team>.restore(data, Team.from_name)
}

fn main() {
  [who, alert, state] = Env.args() else panic("usage: pager TEAM ALERT firing|clear")
  team = Team.from_name(who) else panic("no such team")
  report = Report.from_name(state) else panic("no such state")
  rules: List<Rule<Team>> = [Rule { name: "all", notify: [team] }]

  // Runs take turns from here to the end, or each would save over what the others did. The lock
  // has its own file, since every save replaces the other one.
  _lock = io.lock("alerts.lock")
  var manager = load(rules)
  now = max(Clock.now(), manager.now)

  // A restored manager has its saved rules, so give it today's.
  manager.replace_rules(rules, [], now)

  // Report what's true now before you advance, including what cleared while you were down.
  manager.report(Labels.of([("alert", alert)]), report, now)
  for message in manager.advance(now) {
    for notice in message.notices {
      Console.print("{message.recipient}: {notice.event} {notice.labels}")
    }
  }

  // Save once the messages have gone out.
  if Stdout.flush() is :failed(error) { fail error }
  io.save("alerts.saved", manager.save(person => person.name))
}
```
Five runs of it:
```console
$ pager on_call disk firing
on_call: announced alert=disk
$ pager on_call disk firing
$ pager lead disk firing
lead: handed_over alert=disk
$ pager lead disk clear
on_call: resolved alert=disk
lead: resolved alert=disk
$ pager lead disk clear
```
For a recipient with more to it than a name, `write` and `parse` can call `json.encode` and `json.try_decode`. `restore` fails with a `BadSave`:
- `:unreadable` if the data is cut short, damaged or not a saved manager.
- `:inconsistent` if it contradicts itself.
- `:unknown_recipient(text)` if `parse` returns none. So `parse` has to go on reading someone who has left, until no saved rule names them and their episodes are resolved.

`parse` may read someone who has left as their successor. Saved names that it reads as the same person become one person, who has been told of an episode if any of them was, and gets one copy of each notice. A save that itself lists one name twice among those told is `:inconsistent`, so have `write` give each recipient a text of their own.

What earlier versions saved can still be restored. A version from before `retire` refuses a save that holds a retired alert, which is kept until the next `advance`, or until a mute lets its resolution out.

**When to save.** Save after you've delivered what an `advance` returned, after `acknowledge`, `retire`, `silence`, `lift` and `replace_rules`, and before you stop. Reports can wait for the next save, if your sources will repeat them. Replace the last save in one step, as `io.save` does, and run only one manager from it at a time. If runs can overlap, hold a lock from before you read the save until you've replaced it, as the pager does.

**If you crash between saves,** the manager goes back to the last one:
- **Repeated.** Announcements, escalations, reminders, handovers and resolutions that went out since are sent again, if they're still due.
- **Lost.** The reports, acknowledgements, retirements, silences, lifts and changes of rules since then are gone. An alert stays as it was saved until you report it again. Someone who first heard of an episode after the save gets no resolution, unless they're told of it again before it clears.
- **Ids.** Those given out since are given out again, perhaps to other alerts and silences. So don't act on an id that's newer than the save.

If you save before you deliver, a crash in between loses those messages instead. To lose none and keep every id, store the messages with the saved bytes in one write, and then deliver them from there.

## Speed
`report` takes about a microsecond, and `advance` returns at once if nothing is due. Otherwise it looks at every alert, as `acknowledge` does, so call it once after a batch of reports. With 100,000 alerts that all have news, and 100 silences, it takes about 0.2 s. Alerts that fire at different times fall due at different times, and calling at each of those is quadratic: 10,000 alerts a millisecond apart take about 8 s. So are blips that are never announced, since each is kept until its break has lasted `group_wait`. Pass the real time, or round `next_due` up to a second, and one call covers many.

`save`, `restore` and `replace_rules` each look at every alert. With 100,000, each takes from 0.05 to 0.2 s, and the data is about 9 MB. `retire` looks at every alert too, and takes about 5 ms with one matcher.

## What's proved, and what's tested
These are proved, for any rules, labels and times. A "firing" alert here is one that counts as firing, so not one that's still pending.
- **A muted alert never notifies.** An alert is in no notification while a silence that matches it is in force, or while a firing alert outside its circle inhibits it.
- **A silence lasts.** It stays as it was given until it ends or its own id is lifted, and nothing but `silence` adds one.
- **Silencing and lifting go by your time.** It decides whether a silence has ended, and after either call `next_due` is no earlier. A lift that returns false only moves the time on.
- **Nothing else holds news back.** `advance` tells of an alert exactly when it has news, isn't muted, and it or another unmuted alert of its group can wait no longer. So a held resolution goes out once its mute has lifted and its group's wait is over.
- **`next_due` is never late.** Before it, no unmuted alert has news that's due. After `advance` it's in the future or is none, and advancing twice to the same time produces nothing new.
- **Circles hide nothing.** Alerts of one circle don't mute each other. If any alert is firing, at least one firing alert isn't inhibited, though a silence may still mute it.
- **Each alert follows the first rule that matches it,** in its times, its group, its recipients and the name on its notifications. Alerts share a group, or meet an inhibition's `equal`, only if they agree on every one of those labels.
- **Reports.** An alert counts as firing once it has waited out its pending period, and no sooner unless it counts already or its episode is open. A repeated report restarts no wait. After a clear it counts only while it flaps.
- **Short breaks never put off an announcement.** The wait for it begins when the alert counts as firing, unless an earlier wait is still running. Only three things end a wait: the announcement, a break of `group_wait` or longer, and retiring the alert. Once it has lasted `group_wait`, the announcement is due whenever the alert is firing.
- **Flaps.** A flap starts exactly when a firing alert clears, and that makes `clears` clears within `window`. It holds the alert as firing until its reports have gone unchanged for `calm`, and a notice's `is_flapping` says whether the alert is held. Only retiring the alert, or changing its flap settings, can end a flap or forget a clear sooner.
- **Episodes.** Only a firing alert with no open episode is announced, and only an open episode that no longer fires is resolved. None opens, escalates or closes without a notice, and a manager gives no id out twice.
- **Escalation.** An episode goes up one step at a time, each `after` the one before, and then reminds. `acknowledge` marks just the episodes that it's given, and those don't escalate or remind while they're marked.
- **No old acknowledgement hides a new fault.** An open episode's acknowledgement ends exactly when its alert is reported as firing after being retired, or after a break of `group_wait` or longer. The wait for its next escalation or reminder begins then, and a report changes nothing else of an episode.
- **Recipients.** An announcement or a reminder goes to the people of every step so far, an escalation to its step's people and any newcomers, and a handover to newcomers alone. Each gets one copy, and nobody else gets any.
- **Resolutions go to exactly those who were told.** An episode lists just the people who got a notice of it, no change of rules alters that list, and each of them gets one copy of its resolution.
- **Handovers.** One is due exactly when a firing, unacknowledged episode has a newcomer and no escalation or reminder is due. It doesn't move either of those.
- **Retiring** takes just the matching alerts that are reported as firing or count as firing, and returns their number. It leaves them no pending period, flap, wait or clears, and every other alert just as it was.
- **A retired alert** doesn't count as firing until it's reported as firing again, so it inhibits nothing. All that's said of it is its resolution, which only a mute keeps from the next `advance`. That has `is_retired`, and the time of retiring as its `since`. No other notice has the mark.
- **New rules** are refused exactly when they'd go back in time or drop an alert that's reported as firing, counts as firing or has an open episode. Otherwise silences and episodes are kept. Pending periods, calms, breaks and waits go on as described above, and the rest of this list holds for the new rules. The same rules and inhibitions again only move the time on.
- **Whatever `restore` accepts** is a manager whose alerts follow its rules, and whose `next_due` is never late.
- **Labels** hold just the pairs that they were given, and each kind of matcher accepts what's described above.
- A call that fails changes nothing.

Where the proofs stop:
- They're about calls that return, so they don't rule out a panic. They take std's and the graph library's claims as given.
- They're for the recipient types that this project uses: `Text`, `Int` and the demo's variant. `retire`, `restore` and `replace_rules` are proved for `Text`, but not for all three. Your release doesn't run the proofs again unless a claim of your own rests on them. Then it does so for your type, which mustn't hold a float, a Map or a Set.
- Each is about one call, or about what holds between any two. That a person's messages pair up over a whole run, with one resolution for each episode that they heard of, is only tested.
- The graph library's search for circles isn't proved. Its answer is checked on every call that uses it, and a wrong one would be a panic. That check is proved never to accept wrong circles, and only tested to accept the right ones.

**Nothing is proved to survive a restart.** It's only tested that `restore` accepts what `save` wrote, and that silences, episodes, acknowledgements, retirements and ids carry over. Random runs, with a restart after every step, check that a restored manager sends just what the original does. Others check that a save opens when two of its names are read as one person, who then gets one copy of each notice. That bad data is refused without a panic, repeated ids included, is tested on every cut of one save, on changes to each of its bytes, and on a list of contradictions.

These are only tested too: that `Matcher.equals` builds the right matcher, which labels a refused change names, that a group's notices for one person come in a single notification, the count that `acknowledge` returns, that `next_due` becomes none once all is resolved, that idle alerts are forgotten, the settings that keep blips from hiding a fault, and that the pager's overlapping runs take turns. Besides examples, the tests compare the manager with a plain model over random runs, which have several rules, recipients and labels, retirements, and changes of rules.

It's checked at run time that a rule has recipients, that its delays aren't negative, and that an escalation's or a reminder's interval and a flap's `clears` are above 0. Breaking one is a panic, so check values from outside first, as with `Delay.of` and `Interval.of`.
