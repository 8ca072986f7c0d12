# Notes
## Open questions
- **Should an alarm bind the experiment, or just its monitor?** The spec refuses "every assignment request" after an alarm. Here only the monitor that raised it does, so a new monitor, one from a stale or edited checkpoint, or another server's can assign with no tag, even under the ban. The alternative is for the package to keep each experiment's state in a store that importers provide.
- **Can the alarm fire again after an override?** The spec lifts the refusal once "the override has been used", and the p-value can't rise, so here it can't. Checks go on, but a second, harmful fault won't stop an overridden experiment.
- **Who picks a user's arm?** The spec has the package refuse and tag assignments, but take its counts from the caller. Here the package picks the arm and doesn't count it, since a broken split usually shows only in what was logged downstream.
- **Should an override outlast a restart?** Here it doesn't: a restored monitor refuses again until the override is repeated. The alternative is to save it in the checkpoint, which would let a program that's forbidden the override restore one.
- **May a plan change at a restart?** Here it may not, even before an alarm, since a rate or shares chosen after seeing the counts void the false-alarm rate. For the same reason an older checkpoint, which doesn't name its plan, isn't read.

## Rules that must always hold
1. The p-value that I'm shown never rises from one check to the next.
2. If my split is sound, my chance of ever getting an alarm is below the rate that I declared, however often I check.
3. A check in which any arm's count has shrunk is rejected, and changes nothing.
4. The alarm fires as soon as the p-value passes my rate. From then on that monitor assigns nobody, unless the override has been used.
5. Every assignment made after an override says so, and no other does.
6. If my limits forbid the override, a program that uses it doesn't build.
7. Every arm's share is positive, the shares add up to exactly 1,000,000 parts, and each arm is given exactly its share.
8. A restart from my latest checkpoint neither clears an alarm nor raises one. A checkpoint is refused under any plan but its own.

## Other rules
- A user's bucket is the XXH64 of their id, seeded with the XXH64 of the plan's name, modulo 1,000,000. Arms take consecutive buckets in the plan's order. Changing either would move users in running experiments.
- A bucket outside 0 to 999,999 panics in the caller of `assign_bucket`. `Bucket.of(n)` tests one first.
- Counts start at zero, so a negative count is rejected as one that shrank.
- A second override fails, and the first one's reason is kept in `override_reason`. Any text will do as a reason.
- Checks go on after the alarm and after an override, and can still lower the p-value.
- A plan may have a single arm, which never raises the alarm.
- A p-value that's too small for a float is reported as 0.
