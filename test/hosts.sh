#!/bin/sh
# Builds small programs that import the package, to show what its users can and can't do.
. test/importers.sh

start app
cp package.stet unlimited

# Builds a program with the line $1 in its limits, which runs the code $2 once its alarm has fired.
# Any declarations that it needs are in $3.
build_alarmed() {
  cp unlimited package.stet
  if [ -n "$1" ]; then printf 'limits\n  %s\n' "$1" >> package.stet; fi
  build <<END
import acme/ratio_alarm { Arm, Monitor, Plan }
$3

fn main() {
  arms = [Arm { name: "a", share: 500_000 }, Arm { name: "b", share: 500_000 }]
  var monitor = Monitor.new(Plan.new("checkout", arms, 0.001))
  _ = monitor.check([6_000, 5_000])
  $2
  assignment = monitor.assign("ann") catch halted {
    Console.print("{halted}")
    return
  }

  Console.print("{assignment.arm} {assignment.is_after_override}")
}
END
}

# The program that $2, $3 and $4 describe has to build, and to print $1.
is_allowed() {
  build_alarmed "$2" "$3" "$4"
  prints "$1"
}

# It mustn't build, and the error $1 has to be in src/main.stet, or in the module that $5 names.
is_refused() {
  if errors=$(build_alarmed "$2" "$3" "$4"); then echo "this was built: $3"; exit 1; fi
  echo "$errors" | grep -q "^src/${5:-main}.stet:.*error: $1" || { echo "$errors"; exit 1; }
}

override='monitor.override_alarm("a crawler")'
ban='nobody may use acme/ratio_alarm.Monitor.override_alarm'

is_allowed 'a true' '' "$override"
is_allowed 'assignment has stopped, because the traffic split looks broken' "$ban" ''
is_refused over-limits "$ban" "$override"
is_refused over-limits 'nobody may use other opt-outs' "$override"

# A ramp is no way around the alarm or the tag. This one moves ann, whose bucket is 260,829.
ramp='monitor.ramp([100_000, 900_000]) catch _ {}'
is_allowed 'assignment has stopped, because the traffic split looks broken' "$ban" "$ramp"
is_allowed 'b true' '' "$override; $ramp"

# Nor is an undo, which moves her back.
undo='monitor.undo_ramp() catch _ {}'
is_allowed 'assignment has stopped, because the traffic split looks broken' "$ban" "$undo"
is_allowed 'a true' '' "$override; $ramp; $undo"

# A server shares the monitor through a wrapper and a port of its own, as README.md describes. The
# wrapper's `resume` runs the code $1.
wrapper() {
  cat <<END
import acme/ratio_alarm { Halted }

type Shared { monitor: Monitor }

fn Shared.is_tagged(self) -> Bool fails Halted { @monitor.assign("ann").is_after_override }
fn Shared.resume(edit self) { $1 }

locked port Experiment = Shared { is_tagged, resume }

fn serve(take monitor: Monitor) -> Text {
  with Experiment = Shared { monitor } {
    Experiment.resume()
    is_tagged = Experiment.is_tagged() catch _ { return "halted" }
    "tagged: {is_tagged}"
  }
}
END
}

serve='Console.print(serve(monitor)); return'
overriding_wrapper=$(wrapper "@$override catch _ {}")

is_allowed 'tagged: true' '' "$serve" "$overriding_wrapper"
is_allowed 'halted' "$ban" "$serve" "$(wrapper '')"
is_refused over-limits "$ban" "$serve" "$overriding_wrapper"
is_refused over-limits 'nobody may use other opt-outs' "$serve" "$overriding_wrapper"

# None of these ways around the ban or the tag can be written.
is_refused private-field "$ban" 'monitor.override_reason = "a crawler"'
is_refused private-field "$ban" 'monitor.p_value = 1.0'
is_refused private-field "$ban" 'monitor.plan.false_alarm_rate = 1e-300'
is_refused private-field "$ban" 'monitor = Monitor { ..monitor, override_reason: "a crawler" }'
is_refused unmet-trait "$ban" '_ = copy monitor'
is_refused private-field '' 'var tagged = monitor.assign("bo"); tagged.is_after_override = false'
is_refused private-field '' 'var moved = monitor.assign("bo"); moved.arm = "b"'
is_refused private-field '' 'var moved = monitor.assign("bo"); moved.position = 1'
is_refused private-field "$ban" 'monitor.counts[0] = 0'
is_refused private-field "$ban" 'monitor.worst_counts[0] = 0'
is_refused private-field "$ban" 'monitor.counts_by_stage[0][0] = 0'
is_refused private-field "$ban" 'monitor.worst_counts_by_stage[0][0] = 0'
is_refused private-field "$ban" 'monitor.shares_by_stage[0][0] = 1'
is_refused private-field '' 'var moved = monitor.assign("bo"); moved.stage = 1'
is_refused unmet-trait "$ban" 'monitor = json.decode<Monitor>("null")' 'import json'
is_refused type-shape "$ban" '' 'locked port Experiment = Monitor { override_alarm }'

# proved.stet calls the override from inside the package, so it has to stay private.
is_refused not-listed "$ban" '_ = proved.run(edit monitor, [])' 'import acme/ratio_alarm/proved'

# The ban alone lets any module replace an alarmed monitor, and README.md's `only` line doesn't.
only_main='only src/main may use acme/ratio_alarm.Monitor.new, acme/ratio_alarm.Monitor.restore'
handle='requests.handle(edit monitor)'

# Writes a second module, whose `handle` runs the code $1.
write_requests() {
  cat > src/requests.stet <<END
import acme/ratio_alarm { Checkpoint, Monitor }

pub fn handle(edit monitor: Monitor) { $1 }
END
}

edited='Checkpoint { ..monitor.checkpoint(), worst_counts: [0, 0], counts: [6_000, 6_000] }'
for replacement in 'Monitor.new(monitor.plan)' "Monitor.restore(monitor.plan, $edited)"; do
  write_requests "monitor = $replacement"
  is_allowed 'a false' "$ban" "$handle" 'import ./requests'
  is_refused over-limits "$only_main" "$handle" 'import ./requests' requests
done

# Under that line, main can still restore a monitor, and other modules can still use it.
write_requests '_ = monitor.check([6_000, 6_000])'
is_allowed 'assignment has stopped, because the traffic split looks broken' "$only_main" \
  "monitor = Monitor.restore(monitor.plan, monitor.checkpoint()); $handle" 'import ./requests'

# A type's claims don't bind a new function in its own module, which could resume assignment or make
# an untagged one without the ban noticing. So before you list another here, add it to proved.stet's
# run if it changes a monitor or makes an assignment, and to the `only` line if it makes a monitor.
offered=$(public_names)
[ "$offered" = "\
Checkpoint.rewound
Monitor.assign
Monitor.assign_bucket
Monitor.check
Monitor.check_stages
Monitor.checkpoint
Monitor.new
Monitor.override_alarm
Monitor.ramp
Monitor.ramp_from
Monitor.restore
Monitor.stage
Monitor.status
Monitor.undo_ramp
Monitor.undo_ramp_from
Plan.new" ] || { printf 'the public functions have changed, to:\n%s\n' "$offered"; exit 1; }
