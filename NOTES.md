# Notes
## Rules that must always hold
1. The p-value that I'm shown never rises, and an alarm never clears. That holds over checks, ramps, undos, restarts and the way back from a check that was too high.
2. If my split is sound, my chance of ever getting an alarm is below the rate that I declared, however often I check and however I ramp or undo, even after looking at the counts.
3. A check is rejected if any arm's count has shrunk, in any stage. A ramp or an undo is refused if it names a stage other than the current one. A check, ramp or undo that fails changes nothing.
4. The alarm fires as soon as the p-value passes my rate. From then on that monitor assigns nobody, unless the override has been used. Every assignment made after an override says so, and no other does.
5. If my limits forbid the override, a program that uses it doesn't build.
6. In every stage, every arm's share is positive, the shares add up to exactly 1,000,000 parts, and each arm is given exactly its share.
7. Only a ramp or an undo changes shares, and either moves a user only from an arm whose share fell to an arm whose share rose. After an undo, every user has exactly the arm that they had just before the ramp that it undid.
8. A restart from my latest checkpoint, even over an upgrade, raises no alarm, gives every user the same arm, and leaves the same ramps to undo. If I share and save a monitor as README.md shows, it loses no check, ramp or undo whose caller has been answered.
9. A checkpoint is refused under any plan but the one that its experiment started with, and by any older version of the package that would judge it differently.
10. A program or a package that imports this one can be released, whichever calls it uses, unless it says `must not panic`.

## Other rules
- A user's bucket is the XXH64 of their id, seeded with the XXH64 of the plan's name, modulo 1,000,000. In stage 0, arms take consecutive buckets in the plan's order. A restart or an undo replays the ramps from there. So changing the hash, that order or which buckets a ramp moves would move users in running experiments.
- A refused ramp gives the first reason that applies: the stage that it names, the number of shares, a share that isn't positive, their total, and then the alarm.
- A rejected check names the stage at fault only once there has been a ramp. It then fails with `:count_shrank_in_stage` or `:wrong_size_in_stage`, in place of `:count_shrank` or `:wrong_size`.
- Counts start at zero, so a negative count is rejected as one that shrank.
- After a ramp, a checkpoint's own `counts` and `worst_counts` are empty. They're in its `pooled_stages`, or under the product rule in its `stages`. One that has more than one of the three is refused with `:wrong_rows`.
- After an undo, the `ramps` in a checkpoint's stages is empty, and `changes` has the ramps and undos in order. If it has both, the `ramps` come first.
- A second override fails, and the first one's reason is kept in `override_reason`. Any text will do as a reason.
- Checks go on after the alarm and after an override, and can still lower the p-value.
- A plan may have a single arm, which never raises the alarm.
- A p-value that's too small for a float is reported as 0.
