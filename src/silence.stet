import ./labels { Labels, Matcher }

// A manager gives no id out twice, but one that's restored gives out again those that were newer
// than its save.
pub type SilenceId = distinct Int

// Mutes the alerts that `matchers` accept, from `starts` until just before `ends`.
pub data Silence { id: SilenceId, matchers: List<Matcher>, starts: Moment, ends: Moment }

pub fn Silence.mutes(self, labels: Labels, now: Moment) -> Bool {
  @starts <= now < @ends and labels.matches(@matchers)
}
