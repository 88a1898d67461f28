// What a caller reads when it prints an error.

import alerts { Rule }
import ./caller { Caller, grouped, restore }
import ./helpers { matching }

fn error_text<T: Owned, E: Shown>(call: fn() -> T fails E) -> Text? {
  _ = call() catch e { return "{e}" }
  none
}

test "each refusal says what was wrong" {
  var caller = Caller(Rule { ..grouped(), matchers: matching("host=b") })
  expect error_text(() => caller.fire("host=a kind=disk", 0s))
    == "no rule matches the alert host=a kind=disk"
  expect error_text(() => caller.silence("host=a", 10s, 10s, 10s))
    == "a silence has to end after it starts, and in the future"
  expect error_text(() => restore("hello"))
    == "the data is cut short or damaged, or isn't a saved alert manager"
}
