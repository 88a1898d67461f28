# Notes

## Open questions
None.

## Rules that must always hold
1. I never hear of an alert while it's silenced or inhibited, even as part of a group.
2. However the rules change, if I was told of an episode, under however many saved names, I get exactly one resolution, once its alert has cleared and isn't muted. If I wasn't told, I get none.
3. An alert that clears while muted and fires again is the same episode: I get no resolution and no second announcement.
4. I'm not woken by an alert that hasn't waited out its pending period, or told that a flapping one is over. Retiring an alert ends its flap.
5. An alert escalates until someone acknowledges it, and never after, unless it fires again after being retired or after a break of the group's wait or longer.
6. Advancing twice to the same time tells me nothing new, and if I call when I'm told to, nothing is late, even after a restore or a change of rules.
7. Alerts that inhibit each other in a circle never hide a fault from me.
8. Breaks that are shorter than the group's wait never put off an announcement. Once that wait has run from when the alert first counted as firing, it's due whenever it counts and isn't muted. Retiring an alert isn't a break: it ends the wait.
9. I'm never told of an alert that isn't counting as firing, except by its resolution.
10. A restored manager sends exactly what the original would have, at the same times and with the same ids.
11. Saved data that's cut short, isn't a saved manager or contradicts itself is refused with an error, and never a panic.
12. A change of rules never drops an alert that's reported as firing, counts as firing or has an open episode. Giving the same rules again changes nothing that anyone hears.
13. Until it's reported as firing again, a retired alert is never announced, escalated, reminded of or handed over, and inhibits nothing.
14. Retiring leaves the state of every other alert as it was.
15. After I add or lift a silence, I'm never asked to advance to an earlier time.

## Other rules
- Only the clears of an alert that counts as firing count toward a flap. A blip that's shorter than the pending period doesn't, unless the alert's episode is open or it's flapping already.
- An alert that clears before it's announced is remembered until its break has lasted `group_wait`. `next_due` asks for a call then, which says nothing of the alert and lets it be forgotten.
- An alert that lacks a `group_by` label is grouped with the others that lack it. Alerts of different rules never share a group.
- A notification holds a group's news, and not the alerts of which there's nothing new to say. The order of notifications, and of their notices, is the same on every run but means nothing.
- An escalation, a reminder, a handover or a retired alert's resolution doesn't wait for its group, and takes the group's waiting news with it.
- An acknowledgement doesn't touch a later episode of the same alert. One that's given after its alert has fired again holds for the new fault, whichever of the episode's notices it answers.
- A late caller hears what is true at the time of the call. An alert that fired and cleared between two calls of `advance` isn't announced, and an overdue escalation moves up one step, not several.
- An alert that is itself muted still inhibits others.
- A flapping alert goes on escalating.
- Pending periods, flaps and escalation times all run on under a mute. When it lifts, whatever is overdue goes out at once.
- A resolution waits for any mute that covers its alert, even one that began after the alert cleared.
- A silence that ends no later than it starts, or has ended by the time of the call, is refused with `EmptySilence`.
- Labels that give one name two values are refused with `ConflictingLabel`. An empty value isn't the same as a missing label.
- Someone who was told of an episode is never a newcomer to it, even if one rule drops them and a later one names them again.
- An episode keeps its level under a rule with fewer escalations. If a later rule has more, it goes on from that level.
- A flap that's under way goes on under different flap settings, with their calm, though its clears no longer count.
- A break that a shorter `group_wait` ends at the change is a long one, even if the alert counts again at that very time.
- A wait is under way until its news has gone out, so news that's overdue but unsent takes a new rule's longer wait. That goes for an escalation, a reminder and a group's wait, whether a mute or a late caller held it. A pending period, a calm or a break that had run out by the old rules stays over. But whether a break ends an acknowledgement goes only by the rule in force when the alert fires.
- A retired alert's resolution waits for a silence or an inhibition, as any other does (rule 1). It goes out as soon as that lifts, still marked, and with the time of retiring as its `since`.
- Until its resolution has gone out, a retired alert has an open episode. So it completes a circle, and new rules have to match it.
- A matching alert that has already cleared, and isn't held by a flap, isn't retired. Its clears still count toward a flap, and any break runs on.
- A call that retires nothing still moves the manager's time on, but asks for no advance.
- If a newcomer and someone who was told are restored as one person, there's no handover, and the manager may ask for an advance at its saved time.
- If an earlier version saved an acknowledged alert that had already fired again, it stays acknowledged, since the save doesn't record the break.
