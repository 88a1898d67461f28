#!/bin/sh
# Releases programs that save a manager, and restores it in other processes.
set -eu
. test/user_project.sh

echo "README.md's restart"
readme_block Restarting stet > src/main.stet
stet needs src/main.stet --fix
stet release
readme_block Restarting console > expected
grep '^\$ pager ' expected | while read -r _ _ arguments; do
  echo "\$ pager $arguments"
  out/main $arguments
done > printed
[ -s printed ]
diff expected printed

# Starts a run for each line of arguments on standard input, all at once, and fails if any does.
together() {
  runs=
  while read -r arguments; do
    out/main $arguments &
    runs="$runs $!"
  done
  status=0
  for run in $runs; do wait "$run" || status=1; done
  return $status
}

echo "Twenty runs at once, from no save"
rm alerts.saved
seq -f 'on_call disk%g firing' 20 | together >> announced
seq -f 'on_call disk%g clear' 20 | together >> resolved
for event in announced resolved; do
  seq -f "on_call: $event alert=disk%g" 20 | sort > expected
  sort $event | diff expected -
done

# In whatever order they take turns, an alert is announced only while nobody has been told of it,
# everyone who reported it as firing is told, and each telling gets one resolution.
echo "Random runs at once, which share their alerts"
for seed in $(seq 10); do
  rm -f alerts.saved heard
  awk -v seed="$seed" 'BEGIN {
    srand(seed)
    for (n = 0; n < 30; n++) {
      who = rand() < 0.5 ? "on_call" : "lead"
      print who, "disk" int(rand() * 4), (rand() < 0.6 ? "firing" : "clear")
    }
  }' > drawn
  head -n 15 drawn | together >> heard
  tail -n 15 drawn | together >> heard
  seq -f 'lead disk%g clear' 0 3 | together >> heard
  awk -v seed="$seed" -F '[ :=]+' '
    function refuse(what) { print "Seed " seed ": " what; is_wrong = 1 }
    FILENAME == "drawn" { if ($3 == "firing") unheard[$1 " " $2] = 1; next }
    {
      key = $1 " " $4
      is_resolution = $2 == "resolved"
      if (knows[key] != is_resolution || ($2 == "announced") != (told[$4] == 0)) refuse($0)
      knows[key] = !is_resolution
      told[$4] += is_resolution ? -1 : 1
      delete unheard[key]
    }
    END {
      for (key in unheard) refuse(key " was never told")
      for (key in knows) if (knows[key]) refuse(key " was never resolved")
      exit is_wrong
    }' drawn heard
done

echo "A recipient that holds itself, a Map and a float"
cat > src/main.stet <<'END'
import json { Json }
import ops/alerts { Labels, Manager, Rule }

type Who = phones(Map<Text, F64>) | team(List<Who>)
Who is Json

fn main() {
  now = Moment.epoch()
  who = Who.team([:phones(Map.of_pairs([("ann", 0.5)]))])
  disk = Labels.of([("alert", "disk")])
  var manager = Manager.new([Rule<Who> { name: "all", notify: [who] }], now)
  manager.report(disk, :firing, now)
  _ = manager.advance(now)

  data = manager.save(it => json.encode_deep(it))
  manager = Manager<Who>.restore(data, text => json.try_decode<Who>(text))
  manager.report(disk, :clear, now)
  for message in manager.advance(now) {
    Console.print("{message.recipient == who} {message.notices[0].event}")
  }
}
END
stet release
[ "$(out/main)" = "true resolved" ]
