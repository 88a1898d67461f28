// The form in which a manager is saved. It has recipients as text, and leaves out what can be
// worked out from the rules, such as each alert's group.

import bytes { Bytes }
import crc
import ./alert { SavedAlert }
import ./inhibition { Inhibition }
import ./labels { Labels }
import ./rules { Rule }
import ./silence { Silence }

// Why a manager couldn't be restored.
pub type BadSave = unreadable | inconsistent | unknown_recipient(Text)

BadSave is Shown {
  fn text(self) -> Text {
    match self {
      :unreadable => "the data is cut short or damaged, or isn't a saved alert manager"
      :inconsistent => "the saved alert manager contradicts itself"
      :unknown_recipient(text) => "the saved recipient {text} couldn't be read"
    }
  }
}

pub data Saved {
  rules: List<Rule<Text>>,
  inhibitions: List<Inhibition>,
  // These keep their order, since new episodes are numbered in it.
  alerts: Map<Labels, SavedAlert>,
  episode_count: Int,
  silence_count: Int,
  silences: List<Silence>,
  now: Moment,
  next_due: Moment?,
}

Saved is Bytes

// Whether no id has been given out twice, or could be again.
pub fn Saved.has_sound_ids(self) -> Bool {
  are_issued(@alerts.filter_map((_, alert) => Int((try alert.episode).id)), @episode_count)
    and are_issued(@silences.map(each => Int(each.id)), @silence_count)
}

// No manager gets near the end of a Size, and a count near the end of an Int would soon overflow.
fn are_issued(ids: [Int], count: Int) -> Bool {
  claim if result {
    every i, id in ids {
      id <= count and every j, other in ids { i == j or id != other }
    }
  }

  if Size.of(count) is none { return false }
  var seen = Set<Int>()
  for at, id in ids {
    invariant every done in ids[..at] { seen.has(done) and done <= count }
    invariant every i in 0..at {
      every j in 0..i { ids[i] != ids[j] }
    }

    if not (1 <= id <= count and seen.add(id)) { return false }
  }

  true
}

// The checksum at the end catches damage that would read as some other manager.
pub fn Saved.encode(self) -> List<u8> {
  var data = bytes.encode(self)
  data.put_be32(crc.crc32(0, data))
  data
}

pub fn Saved.decode(data: [u8]) -> Saved? {
  end = try Size.of(data.size - 4)
  if data.be32(end) != crc.crc32(0, data[..end]) { return none }
  bytes.try_decode<Saved>(data[..end])
}
