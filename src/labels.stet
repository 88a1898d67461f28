// The labels that identify an alert, and the matchers that pick alerts by them.

pub data Label { name: Text, value: Text }

// Names and values are compared byte for byte. The labels are kept in order of name, so that the
// order in which they were given doesn't make two alerts out of one.
pub type Labels { pub readonly all: List<Label> }
  where every i in 1..all.size { all[i - 1].name < all[i].name }

pub Labels is Equal

// One name was given two values.
pub data ConflictingLabel { name: Text }

ConflictingLabel is Shown {
  fn text(self) -> Text { "the label {@name} was given two different values" }
}

pub fn Labels.of(pairs: [(Str, Str)]) -> Labels fails ConflictingLabel {
  var all = List<Label>()
  for (name, value) in pairs.sorted_by(pair => pair.0) {
    if all.last() is some(last) and last.name == name {
      if last.value != value { fail ConflictingLabel { name } }
    } else {
      all.push(Label { name, value })
    }
  }

  // allow(slow-guard): it's one more pass over a short list.
  Labels { all }
}

pub fn Labels.get(self, name: Str) -> Str? {
  (try @all.first_where(label => label.name == name)).value
}

// Returns just the labels that have these names.
pub fn Labels.only(self, names: [Text]) -> Labels {
  // allow(slow-guard): it's one more pass over a short list.
  Labels { all: @all.filter(label => names.has(label.name)) }
}

pub Labels is Shown {
  fn text(self) -> Text { @all.map(label => "{label.name}={label.value}").join(" ") }
}

// What a matcher asks of a label. Only `none_of` and `absent` accept an alert without that label.
pub type Condition = one_of(List<Text>) | none_of(List<Text>) | starts_with(Text) | present | absent

pub data Matcher { label: Text, condition: Condition }

pub fn Matcher.equals(label: Str, value: Str) -> Matcher {
  Matcher { label, condition: :one_of([value]) }
}

pub fn Matcher.accepts(self, labels: Labels) -> Bool {
  value = labels.get(@label) else return @condition is :none_of(_) | :absent
  match @condition {
    :one_of(values) => values.any(each => each == value)
    :none_of(values) => values.all(each => each != value)
    :starts_with(prefix) => value.starts_with(prefix)
    :present => true
    :absent => false
  }
}

// Every matcher has to accept the labels, so an empty list matches every alert.
pub fn Labels.matches(self, matchers: [Matcher]) -> Bool {
  matchers.all(matcher => matcher.accepts(self))
}
