# Notes

## Open questions
None.

## Rules that must always hold
1. I never hear of an alert while it's silenced or inhibited, even as part of a group.
2. However the rules change, if I was told of an episode, under however many saved names, I get exactly one resolution, once its alert has cleared and isn't muted. If I wasn't told, I get none.
3. An alert that clears while muted and fires again is the same episode: I get no resolution and no second announcement.
4. All that I hear of an alert that isn't counting as firing is its resolution, so I'm not woken by one that hasn't waited out its pending period. I'm never told that a flapping one is over.
5. An alert escalates until someone acknowledges it, and never after, unless it fires again after being retired or after a break of the group's wait or longer.
6. If I call when I'm told to, nothing is late, even after a restore or a change of rules. Advancing twice to the same time tells me nothing new, and after I add or lift a silence, I'm never asked to advance to an earlier time.
7. Alerts that inhibit each other in a circle never hide a fault from me.
8. Breaks that are shorter than the group's wait never put off an announcement. Once that wait has run from when the alert first counted as firing, it's due whenever it counts and isn't muted.
9. Retiring an alert ends its flap and the wait for its announcement, and leaves every other alert's state as it was. Until it's reported as firing again, it doesn't count as firing, and inhibits nothing.
10. A change of rules never drops an alert that's reported as firing, counts as firing or has an open episode. Giving the same rules again changes nothing that anyone hears.
11. A restored manager sends exactly what the original would have, at the same times and with the same ids.
12. Saved data that's cut short, isn't a saved manager or contradicts itself is refused with an error, and never a panic.

## Other rules
### Labels and groups
- Labels that give one name two values are refused with `ConflictingLabel`. An empty value isn't the same as a missing label.
- An alert that lacks a `group_by` label is grouped with the others that lack it.
- A notification holds a group's news, and not the alerts of which there's nothing new to say. The order of notifications, and of their notices, is the same on every run but means nothing.
- A resolution's wait begins when its alert last began to count as clear. An alert that's in a break before its announcement hurries nobody.
- An escalation, a reminder or a handover doesn't wait for its group, and takes the group's waiting news with it.

### Time
- `TimeWentBack` comes ahead of any other error.
- A late caller hears what is true at the time of the call. An alert that fired and cleared between two calls of `advance` isn't announced, and an overdue escalation moves up one step, not several.
- If an alert clears before it's announced, `next_due` asks for a call when its break has lasted `group_wait`. That call says nothing of the alert, and lets it be forgotten.
- A call that retires nothing asks for no advance.

### Mutes
- A silence that ends no later than it starts, or has ended by the time of the call, is refused with `EmptySilence`.
- A `lift` that returns false only moves the time on, and asks for no advance.
- Pending periods, flaps, group waits, breaks and escalation times all run on under a mute. When it lifts, whatever is overdue goes out at once.
- A resolution waits for any mute that covers its alert, even one that began after the alert cleared.

### Escalations and acknowledgements
- A flapping alert goes on escalating.
- A new fault ends an acknowledgement that was given during its break too. Any newcomers are then handed the episode, and it can be acknowledged again.
- An acknowledgement doesn't touch a later episode of the same alert. One that's given after its alert has fired again holds for the new fault, whichever of the episode's notices it answers.

### Changes of rules
- If a rule has fewer escalations than an episode's level, the episode has been through them all. If a later rule has more, it goes on from that level.
- A handover has its episode's id and level, and doesn't move the next escalation or reminder.
- If an alert's flap settings differ, its earlier clears no longer count. A flap that's under way goes on with the new calm, or ends at the change if there are no settings.
- A wait is under way until its news has gone out, so news that's overdue but unsent takes a new rule's longer wait. That goes for an escalation, a reminder and a group's wait, whether a mute or a late caller held it.
- Time up to the change runs by the old rules, so a pending period, a calm or a break that had run out stays over. But whether a break ends an acknowledgement goes only by the rule in force when the alert fires.
- A break that a shorter `group_wait` ends at the change is a long one, even if the alert counts again at that very time.

### Restoring
- A save that lists one name twice among those told of an episode is `:inconsistent`.
- A version from before `retire` refuses a save that holds a retired alert, which is kept until the next `advance`, or until a mute lets its resolution out.
- If a newcomer and someone who was told are restored as one person, the manager may ask for an advance at its saved time.
- If an earlier version saved an acknowledged alert that had already fired again, it stays acknowledged, since the save doesn't record the break.
