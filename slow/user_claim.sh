#!/bin/sh
# Releases a program whose own claim rests on the package's, which proves those again for its type.
# It takes over a minute on an empty cache. Run it from the top of the package.
set -eu
. test/user_project.sh

cat > src/main.stet <<'END'
import ops/alerts { Inhibition, Labels, Manager, Rule }

data Who { phones: List<Text> }

fn advance_again(edit manager: Manager<Who>, now: Moment) -> Int {
  claim if succeeds { result == 0 }

  _ = manager.advance(now)
  manager.advance(now).size
}

fn main() {
  now = Moment.epoch()
  rule = Rule<Who> { name: "all", notify: [Who { phones: [] }] }
  var manager = Manager.new([rule], now, [Inhibition { source: [], target: [] }])
  disk = Labels.of([("alert", "disk")])
  manager.report(disk, :firing, now)
  manager.replace_rules([rule], [], now)
  manager = Manager<Who>.restore(manager.save(_ => "ann"), _ => Who { phones: [] })
  _ = manager.lift(manager.silence([], now, now + 1h, now), now)
  again = advance_again(edit manager, now)
  open = manager.acknowledge([disk].filter_map(alert => manager.open_episode(alert)))
  retired = manager.retire([], now)
  Console.print("{open} open, {again} new, {retired} retired")
}
END
stet release
[ "$(out/main)" = "1 open, 0 new, 1 retired" ]
