#!/bin/sh
# Releases programs that import the package, as its users would. The package's own proofs and tests
# can't show that, since a user's release proves some things again, for their own types.
set -eu
. test/user_project.sh

# Releases the program that's on standard input, and checks that it prints $2.
ships() {
  echo "$1"
  cat > src/main.stet
  stet release
  printed=$(out/main)
  [ "$printed" = "$2" ] || { echo "It printed: $printed"; exit 1; }
}

heading="A first program"
readme_block "$heading" stet | ships "README.md's example" "$(readme_block "$heading" text)"

# Prints a program that makes every call but `save` and `restore`, with `Who` as its recipient. $1
# defines `Who`, and $2 is one of them.
program() {
  cat <<END
import ops/alerts { Inhibition, Labels, Manager, Rule }

$1

fn advance_again(edit manager: Manager<Who>, now: Moment) -> Int {
  _ = manager.advance(now)
  manager.advance(now).size
}

fn main() {
  now = Moment.epoch()
  rule = Rule<Who> { name: "all", notify: [$2] }
  var manager = Manager.new([rule], now, [Inhibition { source: [], target: [] }])
  disk = Labels.of([("alert", "disk")])
  manager.report(disk, :firing, now)
  manager.replace_rules([rule], [], now)
  _ = manager.lift(manager.silence([], now, now + 1h, now), now)
  again = advance_again(edit manager, now)
  open = manager.acknowledge([disk].filter_map(alert => manager.open_episode(alert)))
  retired = manager.retire([], now)
  Console.print("{open} open, {again} new, {retired} retired")
}
END
}

takes_recipient() { program "$@" | ships "$1" "1 open, 0 new, 1 retired"; }

# A recipient is any type that can be compared and copied.
takes_recipient 'type Who = Text' '"ann"'
takes_recipient 'type Who = mail(Text) | team(List<Who>)' ':team([:mail("ann")])'
takes_recipient 'data Who { phones: Map<Text, Text> }' 'Who { phones: Map() }'
takes_recipient 'data Who { teams: Set<Text> }' 'Who { teams: Set() }'
takes_recipient 'data Who { share: F64 }' 'Who { share: 0.5 }'
