// What is said of one alert.

import ./episode { Episode, EpisodeId, Event, knows_of }
import ./group { Group }
import ./labels { Labels }
import ./rules { Rule }

// What a notification says of one alert.
pub data Notice {
  labels: Labels,
  episode: EpisodeId,
  event: Event,
  // How many escalations the episode has been through, which may be more than a new rule has.
  level: Size,
  // When the alert began to count as firing or, for a resolution, as clear.
  since: Moment,
  is_flapping: Bool,
  // Whether it's the resolution of a retired alert, whose fault may never have been mended.
  is_retired: Bool = false,
}

// A notice that has yet to be put into its recipients' messages.
pub data Bulletin<R: Owned> { group: Group, notice: Notice, recipients: List<R> }

// Whether it has just those whom its notice is for, once each. `before` is the episode until now.
pub spec fn Bulletin.is_addressed<R: Owned + Copy + Equal>(
  self,
  before: Episode<R>?,
  rule: Rule<R>,
) -> Bool {
  opaque

  every person: R {
    @recipients.count_of(person)
      == if @notice.event.is_for(person, knows_of(before, person), @notice.level, rule) {
        1
      } else {
        0
      }
  }
}
