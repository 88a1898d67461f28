test "the order of labels doesn't matter, and nor does an exact repeat" {
  labels = Labels.of([("site", "oslo"), ("host", "a"), ("site", "oslo")])
  expect labels == Labels.of([("host", "a"), ("site", "oslo")])
  expect "{labels}" == "host=a site=oslo"
}

expect Labels.of([("host", "a"), ("x", "y"), ("host", "b")]) fails ConflictingLabel { name: "host" }
expect Labels.of([("a", "1 b=2")]) != Labels.of([("a", "1"), ("b", "2")])
expect Labels.of([("a", "")]) != Labels.of([])

test "labels hold just what they were given" (given: Map<Text, Text>, name: Text) {
  entries = given.entry_list()
  labels = Labels.of(entries.map(entry => (entry.key[..], entry.value[..])))
  expect labels.all.size == given.size
  expect (labels.get(name) is not none) == given.has(name)
  for key, value in given { expect labels.get(key) == value[..] }
}

// Tries a condition on the hosts "db1", "web1" and "", and on an alert with no host.
fn verdicts(condition: Condition) -> List<Bool> {
  matcher = Matcher { label: "host", condition }
  [("host", "db1"), ("host", "web1"), ("host", ""), ("site", "db1")].map(
    pair => matcher.accepts(Labels.of([pair]))
  )
}

expect verdicts(:one_of(["db1", "db2"])) == [true, false, false, false]
expect verdicts(:one_of([""])) == [false, false, true, false]
expect verdicts(:one_of([])) == [false, false, false, false]
expect verdicts(:none_of(["db1", "db2"])) == [false, true, true, true]
expect verdicts(:starts_with("db")) == [true, false, false, false]
expect verdicts(:starts_with("b1")) == [false, false, false, false]
expect verdicts(:present) == [true, true, true, false]
expect verdicts(:absent) == [false, false, false, true]

test "a list of matchers needs all of them" {
  labels = Labels.of([("host", "a"), ("site", "oslo")])
  expect labels.matches([])
  expect labels.matches([Matcher.equals("host", "a"), Matcher.equals("site", "oslo")])
  expect not labels.matches([Matcher.equals("host", "a"), Matcher.equals("site", "Oslo")])
}
