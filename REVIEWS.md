# Reviews
The owner has decided every question below. The first review's 1 and the second's 2, 3, 4 and 6 are mended, and README.md warns of the second's 1. The rest stand as built.

## 2027-01-06, at 2d81bf2
**No bug found.**

I read the package's code and claims, and called it from a separate project. The short runs saved and restored the manager before each advance. I tried:
- Retiring under a silence, in circles of two and three, during a flap, after a clear, and before a new report.
- An escalation that falls due during a break, alerts on either side of their group's deadline, and new rules after an acknowledgement.
- Endless silences, calms and reminders, and label values that are empty or hold a newline, a NUL or an emoji.
- Going back to an older save, and storing the messages with the saved bytes, as README.md advises.
- A million alerts in circles of two. Announcing them, a save and restore, and resolving them each took under 4 s.

I wrote no second model, and made no random runs of my own.

### For the owner to decide
Each of these keeps to SPEC.md, README.md and NOTES.md, but could hurt a user. The worst are first. Times are in seconds, and the rule has a group wait of 30, tells ann, and escalates to lee after 100.

1. **A replacement's fault can inherit the retired equipment's acknowledgement.** a's disk is announced and acknowledged at 30. Host a is silenced from 40 to 3,600, and retired at 50. Its replacement, with the same labels, fires at 3,000 and stays firing. Nobody ever hears of the retirement or of the new fault, since the acknowledged episode goes on. Should retiring end an acknowledgement?
2. **A fault that comes and goes may never be announced.** With README.md's pending period and flap settings, a disk that fired for 119 of every 120 s sent nothing in a day. Nor did one that fired for 10 s of every minute, with no pending period or flap. Should such blips add up?
3. **A silenced alert still inhibits, so a silence can hide alerts that it doesn't match.** Any power alert inhibits every disk alert, and host a is silenced for a day. a's power and b's disk fire at 0, and nobody hears of either all day.
4. **After a crash, an old acknowledgement can stop another alert.** a's disk is announced as episode 1, and the manager goes back to a save from before that. b's power is then announced as episode 1. ann acknowledges the disk's message, and the power never escalates.
5. **One time far in the future stops the manager, even after a restart.** After a `retire` at 999,999,999 that matches nothing, and a save and restore, a report at 10 fails with `TimeWentBack`.
6. **A mute holds back a retirement, though the ticket has it go out at the next advance.** Host a is silenced until 600,000, and retired at 50. ann gets the resolution at 600,000. Meanwhile, new rules that leave out host a are refused with `NoRule`.
7. **A new rota isn't told of an acknowledged fault.** ann acknowledges at 30, and cy takes her place at 40. cy hears nothing, though the alert goes on firing.
8. **Some large cases are slow.** README.md gives only the first of these.
   - Advancing to each `next_due`, as its first example does, took 6 s for 10,000 alerts a millisecond apart, and 27 s for 20,000.
   - With 100,000 alerts and 5,000 silences of one host each, one `advance` took 12 s.
   - With 1,000 alerts and 1,000 recipients, an `advance` took 4 s, and so did a save and restore.
   - With 100,000 alerts, retiring 1,000 hosts one at a time took 9 s. One `:one_of` matcher retired 5,000 in 1 s.

## 2027-01-06, second review, at 208c921
**No bug found.**

I looked where the review above didn't, and called the package from separate projects. I tried:
- 10,000 random runs against a model of my own, written after reading the documents and the code, but not tests/model.tests. They mixed every call and kind of matcher with circles, late callers, restarts, steps of a microsecond, and times near both ends of a `Moment`. Every notice and count agreed, and `next_due` was never late.
- An upgrade partway through 2,000 of those runs, from a save by the version before `retire` (2db51a3). Going back to that version also worked as README.md says.
- 75,000 saves with bytes changed, cut out or repeated, and the checksum mended. Nothing panicked, and the 6,375 that were accepted could be advanced, saved and restored again.
- One chain of 500,000 alerts that inhibit each other, and one circle of as many. Each took about a second.
- README.md's `pager`, run many times at once, and the cases below.

### For the owner to decide
These are in addition to the eight above. None breaks a rule for a caller who keeps to README.md, but each could hurt a user. The worst are first. Times and the rule are as above.

1. **Alerts that nobody hears of can hide a steady fault indefinitely.** Any power alert inhibits every disk alert, and a disk fires all day. Three hosts take turns to have a power alert, each for 20 s of every minute. Nothing at all was sent that day: each power alert clears before it's announced, but one is always inhibiting. Should a source inhibit only for a limited time, unless it has been announced?
2. **README.md's `pager` loses alerts if two reports come at once.** It starts afresh for each report and takes no lock, though the text further down says to run only one manager from a save. I started 20 together, each for its own alert, and then cleared them one by one. In each of three tries all 20 were announced, and only 3 or 4 were resolved, with no error. Users will copy it, so should it lock its file?
3. **An old acknowledgement can hide a new fault, with no retiring.** A disk is announced and acknowledged at 30. A power alert inhibits it from 40 to 86,400. The disk clears at 50, and fails again at 80,000. ann hears that the power is back, but never of the disk, since its acknowledged episode goes on. Should an acknowledgement end once its alert has been clear for `group_wait`?
4. **Reading someone who has left as their successor can make a save unreadable.** ann and lee have been told of an episode. If `parse` now reads "ann" as lee, `restore` refuses the whole save as `:inconsistent`. The same `parse` works before the episode escalates, so a trial may not show it. README.md does say that `parse` has to undo `write`. Should `restore` merge the two?
5. **Retiring the hosts that aren't on a list also retires alerts that have no host.** With hosts a and b, retiring `host` `:none_of` a and b retired a site's power alert. ann was told that it was retired, and it never escalated. Adding a `:present` matcher should avoid that, but README.md's section on retiring doesn't warn of it.
6. **`lift` and `silence` take no time, so they go by the manager's, which may be hours old.** A silenced disk fires at 0, with reminders every 200, and the silence is lifted at 3,600. `next_due` is then 30, and advancing to each `next_due`, as README.md's first example does, sends 36 messages at once. Passing the real time, as its comment advises, sends one. Likewise, a silence from 1,000 to 2,000 was accepted at 3,600, and not refused with `EmptySilence`.
7. **More large cases are slow,** each with 100,000 alerts. README.md's times don't say that they grow with the number of rules and inhibitions.
   - With 1,000 inhibitions, reporting the alerts took 5 s, and so did a save and restore. With 5,000, each took about 30 s. With 5,000 rules, each took 4 to 5 s.
   - Acknowledging 10,000 messages one at a time took 13 s.
   - Clearing 1,000 alerts, with an `advance` after each, took 20 s.
   - Under a rule with flap settings, resolved alerts are kept until something else falls due. Two days after the last resolution, with a window of an hour, the save was still 6 MB.
