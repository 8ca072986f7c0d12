# ratio_alarm
This package is for teams that split live traffic between variants of a page, which it calls *arms*. A skewed split spoils every comparison of the arms, so the package tells you early when yours is broken, and stops assigning users to it. You can check as often as you like. If the split is sound, the chance that it *ever* raises the alarm stays below the rate that you chose.

Add it with `stet add DIR acme/ratio_alarm`, where DIR is this folder and `acme` is any scope. It needs no grants.

## Watching a split
Declare a plan, ask its monitor for each user's arm, and check it with each arm's running count.

```stet
import acme/ratio_alarm { Arm, Monitor, Plan }

fn main() {
  arms = [Arm { name: "old", share: 500_000 }, Arm { name: "new", share: 500_000 }]
  var monitor = Monitor.new(Plan.new("checkout", arms, false_alarm_rate: 0.001))

  Console.print(monitor.assign("ann").arm)  // old
  Console.print("{monitor.check([5_040, 4_960])}")  // watching
  Console.print("{monitor.check([10_400, 9_600])}")  // alarmed

  assignment = monitor.assign("bo") catch halted {
    Console.print("{halted}")  // Show the ordinary page, and leave bo out of the experiment.
    return
  }

  Console.print(assignment.arm)
}
```
A plan's shares are positive, and add up to 1,000,000. Its name seeds the hash that puts each user in one of a million *buckets*, so give each experiment its own. The alarm fires when the monitor's `p_value`, which is the lowest of any check so far, is below the false-alarm rate.

**Count each user once.** The false-alarm rate holds for users who were assigned independently, so counting page views or repeat visits will raise the alarm on a sound split. Read all the arms' counts as of the same moment, too.

Before you go live, [save the monitor](#saving-and-sharing-a-monitor), and alert someone when [a check is rejected](#when-checks-keep-being-rejected). For a longer example, `stet run demo/main.stet` follows an experiment from a logging bug to the alarm and an override.

## Ramping and undoing
A *ramp* changes the shares, and an *undo* takes a ramp back. Each opens a new *stage*, and keeps the evidence so far. Your one false-alarm rate covers all of the stages, even if you choose each after looking at the counts.

```stet
import acme/ratio_alarm { Arm, Monitor, Plan }

fn show(monitor: Monitor) {
  (oz, gus) = (monitor.assign("oz"), monitor.assign("gus"))
  Console.print("stage {oz.stage}: oz {oz.arm}, gus {gus.arm}")
}

fn main() {
  arms = [Arm { name: "old", share: 900_000 }, Arm { name: "new", share: 100_000 }]
  var monitor = Monitor.new(Plan.new("checkout", arms, false_alarm_rate: 0.001))
  show(monitor)  // stage 0: oz new, gus old

  monitor.ramp([500_000, 500_000])
  show(monitor)  // stage 1: oz new, gus new

  monitor.undo_ramp()
  show(monitor)  // stage 2: oz new, gus old

  // From the first ramp on, a check has a row of counts for every stage.
  Console.print("{monitor.check_stages([[9_020, 980], [5_040, 4_960], [0, 0]])}")  // watching
}
```
**Count each user in the stage and arm of their first assignment.** Log `stage` with the arm, and add that user to `rows[assignment.stage][assignment.position]`. Above, gus counts for old in stage 0, and never in stage 1, though he saw the new page there. A new stage's row starts at zero. Keep sending the earlier rows, even an undone stage's, and let them grow as late logs arrive.

**Undo when you want things back as they were,** as when a ramp was mistyped. In a ramp, an arm whose share falls by n gives up its n highest buckets, and those go, lowest first, to the arms whose shares rise, filling each in the plan's order. So ramping back to 900,000 and 100,000 would take the new page from oz, who had it from the start, and leave it with gus.

Undoing again goes one ramp further back, as far as the plan's own shares, and never redoes a ramp. A ramp to the same shares counts as one. A ramp after an undo starts from where that left the buckets, and can be undone in its turn.

**If a ramp or an undo may be sent twice, name the stage that its sender saw.** Repeating `ramp` opens another stage, and repeating `undo_ramp` undoes another ramp. Of two calls of `ramp_from(2, shares)` or `undo_ramp_from(2)`, only one is accepted, and the other fails with `WrongStage { current: 3 }`.

## Overriding the alarm
An alarmed monitor refuses to assign, ramp or undo. An operator who has found a harmless cause can call `monitor.override_alarm("a crawler reloaded the old page")`, which allows all three for the rest of that monitor's life. The alarm never fires again, and every assignment has `is_after_override` set. Log that with the arm.

To forbid it, put the first of these lines in your package.stet's `limits` block, and a program that calls it won't build. `nobody may use other opt-outs` bans it too.
```
limits
  nobody may use acme/ratio_alarm.Monitor.override_alarm
  only src/main may use acme/ratio_alarm.Monitor.new, acme/ratio_alarm.Monitor.restore
```
**The ban needs the second line too.** Without it, any module can swap an alarmed monitor for a new one, or for one from an old or edited checkpoint, and go on assigning with no tag. With it, only src/main can, so make or restore your monitor there, once, as the program starts. No limit stops someone from editing or deleting the saved checkpoint.

## Saving and sharing a monitor
A new monitor knows of no alarm. So save `monitor.checkpoint()` after each check, ramp and undo, and restart with `Monitor.restore(plan, checkpoint)`. A restart forgets an override, so an overridden monitor comes back `:alarmed`.

**Never fall back on a new monitor or an older checkpoint,** even if `restore` fails or checks keep being rejected, since either can forget an alarm. `restore` needs the very plan that the experiment started with. To change a plan's name, arms or rate, start a new experiment, with its own name and counts.

This program shares one monitor between cores, and a restart loses no check, ramp or undo whose caller has been answered.

```stet
import cores
import io
import json
import acme/ratio_alarm { Arm, Checkpoint, Monitor, Plan }
import semaphore

const file: Path = "checkout.json"

locked port Experiment = Monitor {
  check,
  check_stages,
  ramp,
  ramp_from,
  undo_ramp,
  undo_ramp_from,
  stage,
  assign,
  checkpoint,
}

locked port Turns = semaphore.Semaphore

// Makes a call of the monitor, and saves it before the caller is answered. Callers take turns, or
// an older checkpoint could replace a newer one. It saves after a refusal too, since that may tell
// of an earlier call whose own save failed.
fn saved<T, E>(call: fn() -> T fails E) -> T {
  semaphore.with_permit(Turns, () => {
    answer = call() catch refusal {
      save()
      fail refusal
    }

    save()
    answer
  })
}

fn save() { io.save(file, json.encode(Experiment.checkpoint())) }

// Only a missing file means a new experiment. After any other failure, don't start.
fn load(plan: Plan) -> Monitor {
  text = io.read(file) catch io.Error { reason: :missing, .. } { return Monitor.new(plan) }
  Monitor.restore(plan, json.decode<Checkpoint>(text))
}

fn main() {
  arms = [Arm { name: "old", share: 500_000 }, Arm { name: "new", share: 500_000 }]
  plan = Plan.new("checkout", arms, false_alarm_rate: 0.001)

  // Start your server's cores inside this block. Here, two callers check at once.
  with Experiment = load(plan), Turns = semaphore.Semaphore.new(1) {
    _ = cores.map([[5_000, 4_700], [5_300, 4_700]], counts => {
      _ = saved(() => Experiment.check(counts)) catch error {
        Log.line("{error}")  // The lower counts are rejected if they come second.
        return
      }
    })
  }

  Console.print("after a restart: {load(plan).status()}")  // after a restart: alarmed
}
```
**Make every check, ramp and undo inside `saved`.** Saving after each call isn't enough, since two saves can finish in either order. Requests call `Experiment.assign(user)` directly, and never wait for a save. Give each process its own file. Before a release, `stet needs src/main.stet --fix` adds that file to your limits.

An operator reads the stage with `seen = saved(() => Experiment.stage())`, which never gives one that a restart would lose. They then send `saved(() => Experiment.ramp_from(seen, shares))` or `saved(() => Experiment.undo_ramp_from(seen))`.

If the save fails, `saved` fails with its error, and that isn't an answer. The running monitor has had the call, so an alarm still stops assignment, but a restart may lose it until another save works. So send it again, naming the same stage if it's a ramp or an undo.

The override can't be listed in the port. If you want it, make the port from a type of your own that holds the Monitor, and call it from a method of that type, where your limits still apply.

**If several servers each have a monitor, give them all the same checks, ramps and undos, in the same order.** An alarm stops only its own monitor, so one that misses the counts which raised it can go on assigning. And a user's arm depends on all of the ramps that haven't been undone, and not just the last.

## When checks keep being rejected
**While checks are rejected, nothing is watched, and users are still assigned.** So alert someone on a `CheckError`. One can come of a race between checks, but two mistakes make every check fail until you mend them. This program makes both.

```stet
import acme/ratio_alarm { Arm, Monitor, Plan }

fn report(edit monitor: Monitor, rows: [List<Int>]) {
  status = monitor.check_stages(rows) catch error { return Console.print("{error}") }
  Console.print("{status}")
}

fn main() {
  arms = [Arm { name: "old", share: 500_000 }, Arm { name: "new", share: 500_000 }]
  var monitor = Monitor.new(Plan.new("checkout", arms, false_alarm_rate: 0.001))
  _ = monitor.check([5_000, 5_000])
  _ = monitor.check([50_000, 50_000])  // This is the first mistake.

  var rows: List<List<Int>> = [[20_000, 5_000]]
  report(edit monitor, rows)  // arm old's count fell from 50000 to 20000
  monitor = Monitor.restore(monitor.plan, monitor.checkpoint().rewound())

  monitor.ramp([100_000, 900_000])  // The checker doesn't hear of this, which is the second.
  report(edit monitor, rows)  // expected a row of counts for each of 2 stages, but got 1
  rows.grow_to(monitor.stage() + 1, [0, 0])
  report(edit monitor, rows)  // alarmed
}
```
**After a check that was too high, restore from the latest checkpoint, `rewound()`.** That's a restart which takes the counts back to `worst_counts_by_stage`, which gave the lowest p-value, so that the true ones are accepted again. For the shared monitor above, stop the server, run `io.save(file, json.encode(load(plan).checkpoint().rewound()))`, and start it again.

**There's no way back if the mistaken check gave the lowest p-value,** since that never rises. You can tell by `worst_counts_by_stage`, which then has the mistaken counts. If that check raised the alarm, it stays raised. If it didn't, you're unwatched until the true counts catch up, so stop assigning, and start a new experiment with its own name and counts.

**After a missed ramp or undo, send a row for every stage.** Checks fail with `:wrong_rows`, which says how many there are. Have the checker read `stage()` before each check, and count each user in the stage that was logged with them. Zeros will do for a stage that has had no counts yet, but its users are unwatched until they're counted. If it's the monitor that missed the ramp or the undo, send it that. Neither forgets anything.

## What's proved
**Checks**
- The p-value never rises, and an alarm never clears. After an accepted check, the p-value is the lower of what it was and what those counts give.
- A check is accepted exactly when it has a count for each arm in each stage, none has shrunk, and no arm's total is above 2^63 - 1. A rejected check changes nothing.
- No call on a monitor changes its rule, or lowers its count in any stage. Its totals are the sums over the stages.

**Assignment and the override**
- Assignment is refused exactly when the p-value is below the rate and there's been no override.
- An override works only after the alarm, and no other call on a monitor overrides it.
- An assignment is tagged exactly when its monitor has been overridden, and it gives the current stage.
- So everyone is assigned until the alarm, and after it nobody is without an override and the tag. That holds for any order of checks, ramps, undos, assignments, overrides and restarts.

**Plans, ramps and undos**
- A plan is accepted exactly when its shares are positive and add up to a million, its arms' names differ, and its rate is above 0 and below 1.
- A ramp is accepted exactly when it has a positive share for each arm, they add up to a million, and the monitor isn't `:alarmed`.
- An undo is accepted exactly when a ramp is left to undo and the monitor isn't `:alarmed`.
- One that names a stage is accepted exactly when that's also the current stage. If it isn't, the refusal is a `WrongStage` that gives the current one.
- A refused ramp or undo changes nothing. An accepted one keeps the p-value and the status.
- In every stage, each arm gets exactly its share of the million buckets.
- A ramp or an undo moves a user only from an arm whose share fell to one whose share rose. No other call on a monitor changes the shares or anyone's arm.
- After an undo, the shares and every user's arm are what they were just before the ramp that it undid, whatever checks, overrides, restarts and other ramps and undos came between.

**Restarts**
- A checkpoint that's written as JSON and read back can be restored under the plan that its experiment started with, and under no other.
- A restart keeps the rule, stages, counts, worst counts, p-value, ramps to undo and every user's arm. It neither clears an alarm nor raises one, and it forgets an override.
- A monitor's rewound checkpoint can always be restored. That takes the counts back to the worst ones, and keeps the rule, stages, p-value, ramps to undo and every user's arm. It neither clears an alarm nor raises one.
- A checkpoint is refused if it holds shares or counts that would have been refused, or an undo that had no ramp to undo.

It's also proved that no index or integer in the package is ever out of range.

**Where the proofs stop**
- They don't say that the p-value for some counts is the right one. So neither the false-alarm rate nor that a broken split gets caught is proved.
- They don't say which bucket a user's id falls in, exactly which buckets a ramp moves, or which reason a refusal gives, apart from `WrongStage`.
- They follow one monitor, and take each restart to use its latest checkpoint, unedited. Storing that is your job. An alarm that wasn't saved before a crash is lost unless a later check raises it again, so check the current counts before a restored monitor assigns anyone.

## What's only tested or checked
- **The false-alarm rate** rests on a published theorem and [the argument below](#why-the-false-alarm-rate-holds). The tests compare the p-value with an 80-digit reference, at counts up to 2^63 - 1 and with up to a million arms or 20,000 stages, and with a model that takes one user at a time. They try the martingale properties that the argument needs, on generated plans and stages. They also work out the exact chance of an alarm, for up to seven arms, and for ramps and undos that depend on the counts.
- **[The rule](#the-rule) over stages** is tested to catch a lasting loss over up to 1,000 of them, and never to give more than twice the p-value that the product alone would. Which rule an older checkpoint gets is tested too, and so is that an older reader refuses a newer checkpoint.
- **Buckets.** The tests show that the hash spreads users evenly, and compare the buckets that a ramp moves with a plain model.
- **That the evidence is a number** is checked on every call, which would otherwise panic. The proofs assume that it is.
- **The ban** is the compiler's to enforce. test/hosts.sh shows that both of its lines stop a build, and that the ways around them which we could think of don't build. No proof would catch a new function in this package that set the override or made an assignment itself, so the script also fails whenever a public function is added.
- **Sharing and saving** are tested by simulating racing callers, a failing disk, deadlines and a power cut, and by racing the program above 200 times on real cores. Other simulations race checks, ramps, undos, assignments and overrides.
- **The ways back** from rejected checks are tested to let the true counts be accepted again.
- **That importers can be released** is tested, but a program that says `must not panic` can't be released with a check, a `restore` or an undo. test/readme.sh runs every program on this page, and releases the first. slow/releases.sh and slow/each_call.sh release importers of the rest of the package. They take minutes, so run them by hand from this folder after changing a claim.

## Reference
[What's proved](#whats-proved) says exactly when each call is accepted.

| Call | What it does | It fails with |
|-|-|-|
| `Plan.new(name, arms, false_alarm_rate)` | Declares an experiment. | `PlanError` |
| `Monitor.new(plan)` | Starts it, with no users. | |
| `monitor.assign(user)` | Returns the user's `arm`, its `position` in the plan, the `stage` and the tag `is_after_override`. | `Halted` |
| `monitor.assign_bucket(bucket)` | Does the same for your own hash or random number. One outside 0 to 999,999 panics in your code, so test it with `Bucket.of(n)`. | `Halted` |
| `monitor.check(counts)` | Takes each arm's count, in the plan's order, and returns the status. It only works in stage 0. | `CheckError` |
| `monitor.check_stages(rows)` | Does the same with a row for every stage so far. | `CheckError` |
| `monitor.ramp(shares)` | Opens the next stage, with a new share for each arm. | `RampError` |
| `monitor.undo_ramp()` | Opens the next stage, as things were before the latest ramp that hasn't been undone. | `UndoError`: `:no_ramp_left`, or else `:alarmed` |
| `monitor.ramp_from(stage, shares)`, `monitor.undo_ramp_from(stage)` | Do the same, if that's the current stage. | `WrongStage`, or else as above |
| `monitor.override_alarm(reason)` | Resumes assignment after the alarm. | `OverrideError` |
| `monitor.checkpoint()` | Returns what to save, which can be written as JSON. | |
| `checkpoint.rewound()` | Takes its counts back to the worst ones. | |
| `Monitor.restore(plan, checkpoint)` | Rebuilds a monitor. | `WrongPlan`, or the error that a saved ramp, undo or count would have had |

| To read | What it is |
|-|-|
| `status()` | It's `:watching`, `:alarmed` or `:overridden`. |
| `stage()` | This is the current stage, which starts at 0. |
| `counts`, `worst_counts` | These are the latest counts, and those that gave `p_value`, as each arm's totals over the stages. |
| `shares_by_stage`, `counts_by_stage`, `worst_counts_by_stage` | These have a row for each stage. The worst counts are zero for stages that were opened since their check. |
| `rule` | It's `:pooled`, except in some [older experiments](#upgrading). |

## The test
It's Lindon and Malek's sequential multinomial test, with a Dirichlet prior that's centered on your shares and weighs as much as 1,000 users. At a rate of 0.001, an even split that's really 60 to 40 is typically caught within 900 users, and one that's 50.5 to 49.5 within 200,000. Those figures are for one stage, with a fault that's there from the start. A check of two arms takes about 0.2 µs.

### The rule
Take some stages, with N users in all, and write shares as fractions of 1. For arm i, let n be its users, let e be the users that it was due, which is the sum of each stage's users times its share there, and let a be 1,000 times its share in the first of them. Their *factor* is:
```
Γ(1000) / Γ(1000 + N)  ×  the product over the arms of

    Γ(a + n) / Γ(a)  ×  (a / 1000)^a  /  ((a + e) / (1000 + N))^(a + n)
```
For one stage, that's Lindon and Malek's Bayes factor. The *product* multiplies each stage's own factor, and the *pooled* factor is that of all the stages together. The *evidence* is the mean of those two. **A check's p-value is 1 over the evidence, which is 2 / (product + pooled),** or 1 if that's less. Until the first ramp the two are equal. After it, the pooled factor lets a lasting skew add up over the stages, whether their shares repeat or differ.

### Why the false-alarm rate holds
Both numbers start at 1. If the split is sound, the next user leaves the product's expected value as it was, and never raises the pooled factor's. That only needs a stage's shares to be fixed before its first user, so you may choose them after looking at the counts. The same then goes for the evidence, and by Ville's inequality, the chance that it ever passes 1 / rate is below the rate.

Here's why for the pooled factor. Draw true shares from the prior, and let w be each arm's true share over its first one. Let m be each arm's (a + e) / (1000 + N), and let C be 1000 + N. The pooled factor is the prior's mean of (the product of each arm's w^n) / (m·w)^C. A user who is assigned by shares s multiplies that, on average, by (s·w) (m·w)^C / (m'·w)^(C + 1), where m' is (C m + s) / (C + 1). That's at most 1, since a geometric mean is never above the arithmetic one.

### What's still slow to catch
These are the users that it typically takes, with two arms at a rate of 0.001. The skew is 2% more users for one arm, relative to the other, which turns an even split into 50.5 to 49.5.

| Shares | In one stage | Over 100 stages |
|-|-:|-:|
| Even | 192,000 | 207,000 |
| Sliding from 60/40 to 40/60 | | 213,000 |
| 90/10, swapped at each ramp | 570,000 | 1,800,000 |
| 99/1, swapped at each ramp | 5,800,000 | 190,000,000 |

- **Shares that swing widely** slow the pooled factor, as the last two rows show.
- **A fault that starts late** is diluted by the sound users before it. After a million of those, that skew in an even split takes 600,000 more. An arm that gets nobody is caught after 126 users at the start, and after 4,600 if a million sound ones came first in its stage.
- **A skew that changes direction** cancels out of the pooled factor. Each short stage's own factor is below 1, so a slight skew that flips at every ramp may never be caught.

## Upgrading
An older version's checkpoint is restored with the p-value and status that it had, and its ramps can be undone. If it holds only counts, first add its plan's `name`, `arms` and `false_alarm_rate`.

If it was saved before the first ramp, its experiment goes on under the rule above. If it had ramped before there was pooling, its `rule` is `:product` for good: the p-value is 1 over the product, and **many short stages can hide a slight skew altogether.** Only a new experiment changes that.

Older versions refuse a checkpoint that's saved after a ramp under `:pooled`. They also refuse any that has a ramp or an undo if they can't make one.
