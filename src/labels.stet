// The labels that identify an alert, and the matchers that pick alerts by them.

import bytes { Bytes }

pub data Label { name: Text, value: Text }

// Names and values are compared byte for byte. The labels are kept in order of name, so that the
// order in which they were given doesn't make two alerts out of one.
pub type Labels { pub readonly all: List<Label> }
  where every i in 1..all.size { all[i - 1].name < all[i].name }

pub Labels is Equal
pub Labels is Bytes

// One name was given two values.
pub data ConflictingLabel { name: Text }

ConflictingLabel is Shown {
  fn text(self) -> Text { "the label {@name} was given two different values" }
}

pub fn Labels.of(pairs: [(Str, Str)]) -> Labels fails ConflictingLabel {
  claim fails == any a in pairs {
    any b in pairs { a.0 == b.0 and a.1 != b.1 }
  }

  claim if succeeds {
    every pair in pairs {
      result.all.any(label => label.name == pair.0 and label.value == pair.1)
    }
  }

  claim if succeeds {
    every label in result.all {
      pairs.any(pair => label.name == pair.0 and label.value == pair.1)
    }
  }

  var all = List<Label>()
  sorted = pairs.sorted_by(pair => pair.0)
  for at, (name, value) in sorted {
    invariant every pair in sorted[..at] {
      all.any(label => label.name == pair.0 and label.value == pair.1)
    }

    invariant every label in all {
      sorted[..at].any(pair => label.name == pair.0 and label.value == pair.1)
    }

    if all.last() is some(last) and last.name == name {
      if last.value != value { fail ConflictingLabel { name } }
    } else {
      all.push(Label { name, value })
    }
  }

  // allow(slow-guard): it's one more pass over a short list.
  labels = Labels { all }
  prove every pair in pairs { labels.get(pair.0) == pair.1 }
  labels
}

pub fn Labels.get(self, name: Str) -> Str? {
  claim (result is not none) == @all.any(label => label.name == name)
  claim every label in @all {
    if label.name == name { result is some(value) and value == label.value }
  }

  (try @all.first_where(label => label.name == name)).value
}

// Returns just the labels that have these names.
pub fn Labels.only(self, names: [Text]) -> Labels {
  claim result.is_part_of(self, names)

  // allow(slow-guard): it's one more pass over a short list.
  Labels { all: @all.filter(label => names.has(label.name)) }
}

// Whether these are just the labels of `whole` that have these names.
pub spec fn Labels.is_part_of(self, whole: Labels, names: [Text]) -> Bool {
  every label: Label {
    @all.has(label) == (whole.all.has(label) and names.has(label.name))
  }
}

// Whether, for each of the names, both have the same value or both have none.
pub spec fn Labels.agrees_with(self, other: Labels, names: [Text]) -> Bool {
  every label: Label {
    not names.has(label.name) or @all.has(label) == other.all.has(label)
  }
}

// Groups and inhibitions compare what `only` returns, in place of each label.
pub proof fn parts_tell_agreement(
  a: Labels,
  a_part: Labels,
  b: Labels,
  b_part: Labels,
  names: [Text],
) {
  require a_part.is_part_of(a, names), b_part.is_part_of(b, names)

  claim (a_part == b_part) == a.agrees_with(b, names)

  if a.agrees_with(b, names) {
    same_members_sorted(a_part.all, b_part.all, (x, y) => x.name < y.name)
  }
}

pub Labels is Shown {
  fn text(self) -> Text { @all.map(label => "{label.name}={label.value}").join(" ") }
}

// What a matcher asks of a label. Only `none_of` and `absent` accept an alert without that label.
pub type Condition = one_of(List<Text>) | none_of(List<Text>) | starts_with(Text) | present | absent

pub data Matcher { label: Text, condition: Condition }

pub fn Matcher.equals(label: Str, value: Str) -> Matcher {
  Matcher { label, condition: :one_of([value]) }
}

pub fn Matcher.accepts(self, labels: Labels) -> Bool {
  spec own = labels.all.filter(label => label.name == @label)

  claim result == match @condition {
    :one_of(values) => own.any(label => values.has(label.value))
    :none_of(values) => not own.any(label => values.has(label.value))
    :starts_with(prefix) => own.any(label => label.value.starts_with(prefix))
    :present => not own.is_empty()
    :absent => own.is_empty()
  }

  value = labels.get(@label) else return @condition is :none_of(_) | :absent
  match @condition {
    :one_of(values) => values.any(each => each == value)
    :none_of(values) => values.all(each => each != value)
    :starts_with(prefix) => value.starts_with(prefix)
    :present => true
    :absent => false
  }
}

// Every matcher has to accept the labels, so an empty list matches every alert.
pub fn Labels.matches(self, matchers: [Matcher]) -> Bool {
  claim result == every matcher in matchers { matcher.accepts(self) }

  matchers.all(matcher => matcher.accepts(self))
}
