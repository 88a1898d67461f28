# alerts
This Stet package turns a noisy stream of firing and clearing reports into the notifications that people should receive. A server monitor could page its engineers with it, and a cold store could report its warming freezers. It reads no clock and sends nothing. You give it rules, reports and the time, and you deliver what comes back.

## A first program
Add the package to your project with `stet add PATH/TO/THIS/FOLDER ops/alerts`. Then make a `Manager` from your rules, `report` what your sources say, and call `advance` whenever the manager's `next_due` comes.

In this program a disk fills up. The person on call is told after two and a half minutes and doesn't answer, so 15 minutes later the lead is told, and acknowledges it.

```stet
import ops/alerts { Escalation, Flap, Labels, Manager, Matcher, Rule }

type Team = on_call | lead  // A recipient is any type of yours that can be compared and copied.

fn main() {
  rule = Rule<Team> {
    name: "servers",
    matchers: [Matcher.equals("severity", "page")],
    pending: 2m,  // Ignore a fault that's over sooner than this.
    flap: Flap { clears: 3, window: 30m, calm: 10m },  // Steady one that keeps coming and going.
    group_by: ["site"],  // Put a site's news in one message,
    group_wait: 30s,  // and wait this long to collect it.
    notify: [:on_call],
    escalations: [Escalation { after: 15m, notify: [:lead] }],
    remind_every: 1h,
  }

  var manager = Manager.new([rule], Clock.now())
  disk = Labels.of([("alert", "disk_full"), ("site", "oslo"), ("severity", "page")])

  // The wall clock can step back, and the manager refuses a time before its latest.
  manager.report(disk, :firing, max(Clock.now(), manager.now))

  // A real program sleeps until `due` or its next report, and passes the real time.
  while manager.next_due is some(due) {
    for message in manager.advance(due) {
      for notice in message.notices {
        Console.print("{message.recipient}: {notice.event} {notice.labels}")
      }

      if message.recipient is :lead { _ = manager.acknowledge(message.episodes()) }
    }
  }
}
```
Put it in src/main.stet, and `stet run src/main.stet` prints this at once:
```text
on_call: announced alert=disk_full severity=page site=oslo
lead: escalated alert=disk_full severity=page site=oslo
```
For a longer example, `stet run demo/main.stet` in this folder replays a night at a cold store.

## The life of an alert
An alert is identified by its labels, and follows the first rule that matches them.

It **counts as firing** once it has been reported as firing for the whole of its rule's `pending` period, and it stops counting when it's reported clear. The exception is a **flap**. If an alert that counts clears `clears` times in less than `window`, it goes on counting until its reports have gone unchanged for `calm`. A **break** runs from when an alert stops counting until it counts again.

An alert that counts as firing is announced to the people in `notify`. The announcement waits up to `group_wait`, so that it can share a notification with the rule's other alerts that agree on the `group_by` labels. Until someone acknowledges the alert, each escalation tells its own people, `after` the step before it went out. After the last, everyone whom the rule names is reminded, if it has a `remind_every`. When the alert stops counting, everyone who was told gets one resolution, which also waits up to `group_wait`.

An **episode** runs from an announcement to its resolution, and has an id. If the alert fires again before the resolution has gone out, the same episode continues, with no new pending period.

An alert is **muted** while it's silenced or inhibited, and nobody hears of it until that ends, not even of its resolution. A silence mutes the alerts that it matches for a set time. An `Inhibition { source, target, equal }` mutes each target while a source counts as firing, if both have the `equal` labels and agree on them. That's how a power cut can hide the warm freezers in its hall.

## The calls
| Call | What it does |
|-|-|
| `Manager.new(rules, now, inhibitions)` | Makes a manager. The inhibitions are optional. |
| `report(labels, :firing or :clear, now)` | Records an alert's state, which lasts until you report the opposite. Repeating it is harmless. It fails with `NoRule` if no rule matches. |
| `advance(now)` | Returns the notifications that are due, one for each group and recipient. It counts them as delivered, so retrying is up to you. |
| `next_due` | Says when to call `advance` next, or is none. Read it again after every call. It may be early, but is never late. |
| `acknowledge(episodes)` | Stops those episodes from escalating. Their ids come from notices, or from `open_episode(labels)`. |
| `silence(matchers, starts, ends, now)` | Mutes matching alerts until just before `ends`, and returns an id. `silences` lists them. |
| `lift(id, now)` | Ends a silence early, and returns false if it's unknown or has ended. |
| `retire(matchers, now)` | Clears the matching alerts of equipment that's gone, and returns how many there were. |
| `replace_rules(rules, inhibitions, now)` | Replaces all of the rules and inhibitions. |
| `save(write)` | Returns the whole manager as bytes. `write` gives a recipient as text. |
| `Manager<R>.restore(data, parse)` | Returns the manager that was saved, at its saved time. `parse` gives the recipient for a text, or none. |

Only `advance` returns notifications. Each holds a notice for every alert that it tells of, with the alert's `labels`, its `episode`, the `event`, its `level` of escalation and whether it `is_flapping`. A notice's `since` is when the alert last began to count as firing or, for a resolution, as clear.

Each call that takes `now` moves `manager.now` on to it, or fails with `TimeWentBack` if it would go back. So take `now` from your own clock and not from a sensor's, since one time far in the future would have every later call refused.

It's a panic to make a rule with no recipients or a negative delay, or one whose escalation interval, reminder interval or flap `clears` isn't above 0. So check values from outside first, as with `Delay.of` and `Interval.of`.

## Faults that can go unheard
**A muted alert still inhibits,** so a silence can hide alerts that it doesn't match. If you silence a host whose power alert inhibits other hosts' disks, nobody hears of those disks either.

**Inhibition can hide a steady fault for good, with nothing silenced.** A source inhibits as soon as it counts as firing, even if it's never announced. So if three power alerts take turns to fire for 20 s each under a `group_wait` of 30 s, nobody hears of them, or of a disk that they inhibit. Any one of these avoids it:
- Have the sources announced, by giving their rule a `group_wait` that's shorter than a turn, or a flap that catches them. The disk stays muted, but someone hears of the power.
- Give their rule a `pending` that's longer than a turn, so that they inhibit nothing.
- Narrow the inhibition. With `equal: ["host"]`, other hosts' power can't mute the disk.

A flap catches a fault if its `window` holds `clears` of that alert's clears, and its `calm` is longer than `group_wait`. Here, 3 clears in 30 minutes with a calm of 10 would do.

**A fault that never fires for the whole of `pending` is never announced.** Only a shorter `pending` helps, since a clear counts toward a flap only if its alert counted as firing.

**Nor is one that always stops before its `group_wait` has run, and then has a break at least that long,** such as 10 s of firing in every minute under a wait of 30 s. If `pending` is as long as `group_wait`, every break is that long. Such a fault inhibits others whenever it counts, but is heard only if its group's other news goes out just then. To hear of it, make `group_wait` shorter than the time for which it counts, or give the rule a flap that catches it.

**A new fault in an open episode gets no second announcement.** With no escalation left, no reminders and nobody new to tell, nothing is sent until its resolution. To hear of it, give the rule a `remind_every`.

**Retiring by `:none_of` also takes the alerts that lack the label.** So retiring every host but a and b would also retire a power alert that has no host. Add a `:present` matcher for the same label to keep it.

## Restarting
This pager starts afresh for each report, and keeps its manager in a file. Its first argument says who is on duty. Runs that overlap wait for each other.

```stet
import io
import ops/alerts { Labels, Manager, Report, Rule }

type Team = on_call | lead

fn load(rules: List<Rule<Team>>) -> Manager<Team> {
  data = io.read("alerts.saved") catch e {
    if e.reason is :missing { return Manager.new(rules, Clock.now()) }
    fail e
  }

  Manager<Team>.restore(data, Team.from_name)
}

fn main() {
  [who, alert, state] = Env.args() else panic("usage: pager TEAM ALERT firing|clear")
  team = Team.from_name(who) else panic("no such team")
  report = Report.from_name(state) else panic("no such state")
  rules: List<Rule<Team>> = [Rule { name: "all", notify: [team] }]

  // Runs take turns from here to the end, or each would save over what the others did. The lock
  // has its own file, since every save replaces the other one.
  _lock = io.lock("alerts.lock")
  var manager = load(rules)
  now = max(Clock.now(), manager.now)

  // A restored manager has its saved rules, so give it today's.
  manager.replace_rules(rules, [], now)

  // Report what's true now before you advance, including what cleared while you were down.
  manager.report(Labels.of([("alert", alert)]), report, now)
  for message in manager.advance(now) {
    for notice in message.notices {
      Console.print("{message.recipient}: {notice.event} {notice.labels}")
    }
  }

  // Save once the messages have gone out.
  if Stdout.flush() is :failed(error) { fail error }
  io.save("alerts.saved", manager.save(person => person.name))
}
```
Here are five runs of it. In the third, the lead has come on duty and is handed the open episode.
```console
$ pager on_call disk firing
on_call: announced alert=disk
$ pager on_call disk firing
$ pager lead disk firing
lead: handed_over alert=disk
$ pager lead disk clear
on_call: resolved alert=disk
lead: resolved alert=disk
$ pager lead disk clear
```

Save after you've delivered what an `advance` returned, after any other change but a report, and before you stop. Reports can wait for the next save, if your sources will repeat them. Replace the last save in one step, as `io.save` does, and run only one manager from it at a time, as the pager's lock ensures.

**If you crash between saves,** the manager goes back to the last one. It sends again whatever is still due, and every change since the save is lost, so an alert stays as it was saved until you report it again. Someone who first heard of an episode after the save gets no resolution, unless they're told of it again before it clears. Ids are given out again too, perhaps to other alerts and silences, so don't act on one that's newer than the save.

If you save before you deliver, a crash in between loses those messages instead. To lose none and keep every id, store the messages with the saved bytes in one write, and then deliver them from there.

`restore` reads what earlier versions saved. It fails with `:unreadable` if the data is cut short, damaged or not a saved manager, with `:inconsistent` if it contradicts itself, and with `:unknown_recipient(text)` if `parse` returns none. So `parse` has to go on reading someone who has left, until no saved rule names them and their episodes are resolved. It may read them as their successor, and the two then become one person, who has been told of an episode if either was. Have `write` give each recipient a text of their own, as `json.encode` does for one with more to it than a name.

## What's proved, and what's only tested
Stet's prover has checked these statements for any rules, labels and times.
- **A muted alert is in no notification, and nothing else holds news back.** `advance` tells of an alert exactly when it has news, isn't muted, and it or another unmuted alert of its group can wait no longer.
- **`next_due` is never late,** even in a restored manager. Advancing twice to the same time produces nothing new, and a call that fails changes nothing.
- **Each alert follows the first rule that matches it,** in its times, its group and its recipients. Labels hold just the pairs that they were given, and matchers accept what this page says.
- **Pending periods, flaps and breaks** begin and end as this page says. Short breaks and repeated reports never put off an announcement.
- **Only an alert that counts as firing is announced, and only an open episode that no longer counts is resolved.** No episode opens, escalates or closes without a notice, and a manager gives no id out twice.
- **An episode escalates one step at a time, and never while it's acknowledged.** An acknowledgement ends exactly when there's a new fault.
- **Each notice goes once to the people whom it's for, and to nobody else.** A resolution goes to exactly those who were told, however the rules have changed.
- **Alerts that inhibit each other in a circle don't mute each other.** If any alert counts as firing, at least one that counts isn't inhibited, though a silence may still mute it.
- **A silence stays as it was given** until it ends or is lifted. Silencing and lifting go by the time that you pass.
- **Retiring takes just the matching alerts that are reported as firing or count as firing,** and leaves the others as they were. All that's said of a retired alert is its marked resolution.
- **New rules are refused exactly when they'd go back in time or drop an alert that's reported as firing, counts as firing or has an open episode.** Otherwise silences and episodes are kept, and waits and handovers go as this page says.

The proofs are about calls that return, so they don't rule out a panic. They take the claims of std and the graph library as given. That library's search for circles is checked on every call that uses it, and a wrong answer would be a panic. That the check accepts the right answers is only tested.

The proofs are for the recipient types that this project uses, which are `Text`, `Int` and the demo's variant, though some calls, such as `retire`, `restore` and `replace_rules`, aren't proved for all three. If a claim of your own rests on them, your release proves them again for your type, which then mustn't hold a float, a Map or a Set.

**Nothing is proved to survive a restart.** It's only tested that `restore` accepts what `save` wrote, that the restored manager sends just what the original would, that two saved names can become one person, and that bad data is refused without a panic.

Each proof is about one call, or about what holds between any two. So it's only tested that a person's messages pair up over a whole run, with one resolution for each episode that they heard of. The tests check that over random runs, in which they compare the manager with a plain model. These are only tested too:
- A group's notices for one person come in a single notification.
- `next_due` becomes none once all is resolved, and idle alerts are forgotten.
- `Matcher.equals` builds the right matcher, `acknowledge` returns the right count, and an error names the right labels.
- The settings above keep blips from hiding a fault, and the pager's overlapping runs take turns.

## Fine points
NOTES.md has the rules for the rarer cases.

### Matching
A `Matcher` asks that a label be `:one_of` some values, be `:none_of` them, `:starts_with` a prefix, or be `:present` or `:absent`. Only `:none_of` and `:absent` accept a missing label. Text is compared exactly. All of a list's matchers have to accept an alert, so an empty list accepts everything.

### Breaks and acknowledgements
A break is short if it lasts for less than `group_wait`, including any new pending period. Short breaks don't restart the wait for an announcement, however many there are. If that wait runs out during one, the alert is due as soon as it counts again, and if it never does, nothing is said. A long break or a resolution starts the wait afresh.

If an alert fires after a long break, or after being retired, that's a new fault, and it ends any acknowledgement. With a `group_wait` of 0, every break is long. The episode keeps its id, its level of escalation and its people, and the wait for its next escalation or reminder begins at that firing. An unacknowledged episode keeps its times.

### Circles of inhibition
Alerts that inhibit each other in a circle don't mute each other, so all of them are heard. They still mute alerts outside the circle, and can be muted from outside it. An alert that has cleared inhibits nothing, but completes a circle until its resolution has gone out.

### Retiring equipment
Nothing reports a host's alerts clear once it's out of service. `manager.retire([Matcher.equals("host", "a")], now)` clears each matching alert that's reported as firing or counts as firing. That ends any pending period, flap or wait for an announcement, and leaves no clears to count toward a flap.

If the alert was announced, its resolution is due at once, and takes its group's waiting news with it. Only that notice has `is_retired`, so you can tell people that the equipment is gone and not that it was mended. A mute still holds it back, so if you silenced the host first, `lift` that silence. Retiring isn't a ban, and a later firing report brings the alert back, so stop the source first.

### Changing the rules
`replace_rules` moves each alert to the first new rule that matches it. It fails with `NoRule` if none matches an alert that's reported as firing, counts as firing or has an open episode, and it forgets any other unmatched alert. Silences, episodes, ids, levels and acknowledgements are kept, and giving the same rules and inhibitions again changes nothing that anyone hears. Each wait that's under way keeps its start and takes its new length, but ends no earlier than the change.

Escalations and reminders go to those whom the current rule names, and anyone else who was told gets only the resolution. A newcomer is someone whom the rule names for the episode's steps so far, and who hasn't been told of it. Newcomers get a `:handed_over` notice as soon as the alert counts as firing, unless it's muted or acknowledged. If an escalation or a reminder is due then, they get that instead.

## Speed
`report` takes about a microsecond, and `advance` returns at once if nothing is due. Otherwise it looks at every alert, as do `acknowledge`, `retire`, `replace_rules`, `save` and `restore`. With 100,000 alerts and 100 silences, each of those takes less than half a second, and a save is about 9 MB.

Times also grow with the number of silences, inhibitions, rules and recipients. With 100,000 alerts, 5,000 silences were measured to add 4 s, and 1,000 inhibitions to add 10 s.

So advance once after a batch of reports, and pass the real time or round `next_due` up to a second. Calling at each alert's own due time is quadratic, even for blips that are never announced, and 10,000 alerts a millisecond apart take about 8 s.

Under flap settings, a resolved alert is kept, and saved, until something else falls due.
