# Notes
## Open questions
- **Should there be a way back when a check that was too high gave the lowest p-value, but no alarm?** Here there's none, and README.md says to start a new experiment. Dropping that check would forget no alarm, but it would raise the p-value, against rule 1. It isn't rare: counts that are ten times too high make ordinary noise look three times as strong.

## Rules that must always hold
1. The p-value that I'm shown never rises from one check to the next. No ramp, undo or restart raises it, or clears an alarm, and nor does the way back from a check that was too high.
2. If my split is sound, my chance of ever getting an alarm is below the rate that I declared, however often I check and however I ramp or undo, even after looking at the counts.
3. A check in which any arm's count has shrunk, in any stage, is rejected, and changes nothing.
4. The alarm fires as soon as the p-value passes my rate. From then on that monitor assigns nobody, unless the override has been used.
5. Every assignment made after an override says so, and no other does.
6. If my limits forbid the override, a program that uses it doesn't build.
7. In every stage, every arm's share is positive, the shares add up to exactly 1,000,000 parts, and each arm is given exactly its share.
8. A restart from my latest checkpoint, even over an upgrade, neither clears an alarm nor raises one, gives every user the same arm, and leaves the same ramps to undo. A checkpoint is refused under any plan but the one that its experiment started with.
9. Only a ramp or an undo changes shares. Either moves a user only from an arm whose share fell to an arm whose share rose.
10. After an undo, every user has exactly the arm that they had just before the ramp that it undid.
11. A refused ramp or undo changes nothing. One that names a stage other than the current one is refused.
12. A program or a package that imports this one can be released, whichever calls it uses, unless it says `must not panic`.
13. If I share and save a monitor as README.md shows, a restart loses no check, ramp or undo whose caller has been answered.
14. An older version of the package refuses any checkpoint that it would judge differently.

## Other rules
- A user's bucket is the XXH64 of their id, seeded with the XXH64 of the plan's name, modulo 1,000,000. In stage 0, arms take consecutive buckets in the plan's order. Changing either would move users in running experiments.
- A restart or an undo works out each arm's buckets again from the ramps, so changing which buckets a ramp moves would move users too.
- A refused ramp gives the first reason that applies: the stage that it names, the number of shares, a share that isn't positive, their total, and then the alarm.
- A rejected check names the stage at fault only once there has been a ramp. It then fails with `:count_shrank_in_stage` or `:wrong_size_in_stage`, in place of `:count_shrank` or `:wrong_size`.
- After a ramp, a checkpoint's own `counts` and `worst_counts` are empty. They're in its `pooled_stages`, or under the product rule in its `stages`. One that has more than one of the three is refused.
- After an undo, the `ramps` in a checkpoint's stages is empty, and `changes` has the ramps and undos in order. If it has both, the `ramps` come first. `restore` fails with `UndoError` on an undo that had no ramp to undo.
- A bucket outside 0 to 999,999 panics in the caller of `assign_bucket`. `Bucket.of(n)` tests one first.
- Counts start at zero, so a negative count is rejected as one that shrank.
- A second override fails, and the first one's reason is kept in `override_reason`. Any text will do as a reason.
- Checks go on after the alarm and after an override, and can still lower the p-value. The alarm never fires again after an override, even in a later stage.
- A plan may have a single arm, which never raises the alarm.
- A p-value that's too small for a float is reported as 0.
