# Reviews

## 2027-01-06, at 2d81bf2
**No bug found.**

I read the package's code and claims, and called it from a separate project. The short runs saved and restored the manager before each advance. I tried:
- Retiring under a silence, in circles of two and three, during a flap, after a clear, and before a new report.
- An escalation that falls due during a break, alerts on either side of their group's deadline, and new rules after an acknowledgement.
- Endless silences, calms and reminders, and label values that are empty or hold a newline, a NUL or an emoji.
- Going back to an older save, and storing the messages with the saved bytes, as README.md advises.
- A million alerts in circles of two. Announcing them, a save and restore, and resolving them each took under 4 s.

I wrote no second model, and made no random runs of my own.

### For the owner to decide
Each of these keeps to SPEC.md, README.md and NOTES.md, but could hurt a user. The worst are first. Times are in seconds, and the rule has a group wait of 30, tells ann, and escalates to lee after 100.

1. **A replacement's fault can inherit the retired equipment's acknowledgement.** a's disk is announced and acknowledged at 30. Host a is silenced from 40 to 3,600, and retired at 50. Its replacement, with the same labels, fires at 3,000 and stays firing. Nobody ever hears of the retirement or of the new fault, since the acknowledged episode goes on. Should retiring end an acknowledgement?
2. **A fault that comes and goes may never be announced.** With README.md's pending period and flap settings, a disk that fired for 119 of every 120 s sent nothing in a day. Nor did one that fired for 10 s of every minute, with no pending period or flap. Should such blips add up?
3. **A silenced alert still inhibits, so a silence can hide alerts that it doesn't match.** Any power alert inhibits every disk alert, and host a is silenced for a day. a's power and b's disk fire at 0, and nobody hears of either all day.
4. **After a crash, an old acknowledgement can stop another alert.** a's disk is announced as episode 1, and the manager goes back to a save from before that. b's power is then announced as episode 1. ann acknowledges the disk's message, and the power never escalates.
5. **One time far in the future stops the manager, even after a restart.** After a `retire` at 999,999,999 that matches nothing, and a save and restore, a report at 10 fails with `TimeWentBack`.
6. **A mute holds back a retirement, though the ticket has it go out at the next advance.** Host a is silenced until 600,000, and retired at 50. ann gets the resolution at 600,000. Meanwhile, new rules that leave out host a are refused with `NoRule`.
7. **A new rota isn't told of an acknowledged fault.** ann acknowledges at 30, and cy takes her place at 40. cy hears nothing, though the alert goes on firing.
8. **Some large cases are slow.** README.md gives only the first of these.
   - Advancing to each `next_due`, as its first example does, took 6 s for 10,000 alerts a millisecond apart, and 27 s for 20,000.
   - With 100,000 alerts and 5,000 silences of one host each, one `advance` took 12 s.
   - With 1,000 alerts and 1,000 recipients, an `advance` took 4 s, and so did a save and restore.
   - With 100,000 alerts, retiring 1,000 hosts one at a time took 9 s. One `:one_of` matcher retired 5,000 in 1 s.
