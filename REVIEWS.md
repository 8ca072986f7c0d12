# Reviews
## 2027-01-07, of commit 7d76ab2
**No bug was found.**

### What was tried
Everything went through built programs that import the package.
- 500 random runs of 80 checks, ramps, undos, overrides and JSON restarts, with 1 to 8 arms, rates from 5e-324 to just under 1, and odd plan names. Every refusal, p-value and sampled bucket matched a model written apart from the code.
- 3,000 checks with shares down to one part and counts up to about 2^63. The p-values were within 2 parts in 10^12 of a 70-digit reference.
- Users' arms against libxxhash, for empty, accented and 100,000-byte ids.
- The ticket's six cases, and README.md's examples and its two figures for how soon a skew is caught.
- Times for up to 1,000 arms or 20,000 ramps, and nine patterns of ramps and undos. The slowest step took 9 s: a restart after 1,000 small ramps of 1,000 arms, all undone.
- A checkpoint cut at every byte, doubled, and with each byte dropped in turn. None lost its alarm.
- Fourteen ways around README.md's two limits, such as an alias, a stored function and a field's default. None built.

Callers that race weren't tried, beyond the project's own tests.

### Gaps for the owner to decide
Each follows a ticket, README.md or NOTES.md, so none counts as a bug, but each could hurt a user. The plan is an even split of two arms at a rate of 0.001, unless it says otherwise.

1. **Stages can hide a fault that's in all of them, for good.** The ramp ticket asks for the product of the stages' factors, and expects only that a sound stage makes a later fault "somewhat slower" to catch. But a short, skewed stage has a factor below 1 too. Here are 200,000 users, split 50.5 to 49.5 in every stage, with each ramp to the same shares:

   | Stages | Each row | p-value | Status |
   |-|-|-|-|
   | 1 | [101000, 99000] | 0.00068 | alarmed |
   | 2 | [50500, 49500] | 0.0051 | watching |
   | 5 | [20200, 19800] | 0.62 | watching |
   | 20 | [5050, 4950] | 1 | watching |

   With 1,000 of the last row, which is ten million users, it's still 1. With random noise added to 100 such stages, 6 runs of 100 raised the alarm. An undo splits the evidence in the same way. The named gap can be large too: with ten arms, an arm that gets nobody is caught after 450 users, but after 8,217 if 20 sound stages of a million users came first. Is that acceptable for teams that ramp often?
2. **After an override, no later fault stops assignment.** Check [5300, 4700], override, ramp to 900,000 and 100,000, and check [[5300, 4700], [0, 100000]]. The p-value is 0, and users are still assigned, tagged. An alarmed monitor can undo only after an override, so undoing a ramp that raised the alarm switches the alarm off for that monitor. Under the ban, that ramp can't be undone at all.
3. **A restart halts an overridden experiment.** Restart the monitor of 2, and `assign` fails with `Halted` until someone overrides again.
4. **An undo that's sent twice undoes two ramps.** Ramp 99/1 to 50/50 and then to 10/90, and send the undo twice: the shares are 99/1. README.md says to look at `stage()` first, but an undo can't name the stage that it's meant for, so two operators can both look and both undo. README.md's sample port doesn't list `stage`, though adding it works.
5. **A checker that hasn't heard of an undo can't raise the alarm.** After a ramp and an undo, the check [[6000, 4000], [0, 0]] is rejected for its missing row, and assignment goes on. This bears on the open question in NOTES.md.
6. **A stale or edited checkpoint loses the alarm, with no warning.** Save, check [5300, 4700], restore the earlier save, and check [5300, 5300]: it's watching, and assigns with no tag. Changing 4700 to 5300 in an alarmed checkpoint's worst counts does the same, and the ban can't stop either.

## 2027-01-07, second review, of commit 2bcc221
**One bug was found: a program that imports the package can't be released.** No wrong answer was found.

### Bug
**`stet release` refuses README.md's first example.**

*Input.* In an empty folder, write `stet 55` to package.stet, and run `stet add DIR acme/ratio_alarm`. Copy README.md's first example to src/main.stet, with no limits and no `must` line. Run `stet release`.

*Right answer.* It writes out/main. SPEC.md asks for "a package that other programs import", and a release is how a Stet program ships. README.md warns only that a program which says `must not panic` can't be released. With the package as it was before ramps (1945438), the same steps give a release that runs.

*What happened.* It exits with 1, and builds nothing. The main lines are:
```
deps/acme.ratio_alarm/history.stet:21: not proved: a list at line 113 may not fit ordinary code's limits.
deps/acme.ratio_alarm/history.stet:26: not proved: the prover wasn't run on it, because it assumes a claim that isn't confirmed
The release wasn't built.
```
- `--fresh`, `--thorough` and `--no-tests` fail in the same way. So does the importer's `stet prove`, even with `--thorough`.
- So does a program that only makes a monitor and assigns one user. A command and an HTTP server that also ramp, undo and restore fail at history.stet:26 and 29.
- Adding a second package that imports this one ends with `add: NOT READY`, at lines 21 and 26.
- The example is released with the package at c216d75, but not at the next commit, bd6be04, nor at the end of the ramp ticket (3d461da). Those two fail at ratio_alarm.stet:51.
- These all pass, so they don't show it: the importer's `stet build` and `stet prove deps`, and in this folder, `stet prove --thorough`, `stet release` and a release of demo/main.stet.

### What else was tried
This review looked where the first didn't, through built programs that import the package.
- **Racing callers.** A server on four cores shared a monitor through README.md's port, with three operators, four users and a checker at once. Over 1,773 ramps and undos and 60,000 requests for an arm, every arm matched a replay of its stage, and nobody who asked after the alarm was assigned.
- **Older versions.** 400 random runs each gave the same answers as the versions from before ramps and from before undos. Their checkpoints were restored with the same arm for every bucket, and their ramps were undone exactly. They refused every checkpoint that was too new for them.
- **Real ids from end to end.** 8,000 sound experiments of 50,000 users, with four styles of id, half of them with ramps and undos that depended on the counts. At a rate of 0.05, 4% raised the alarm. Experiments with names such as exp1 and exp2 split two million users independently.
- **Checkpoints as other tools leave them.** Sorted keys, whole numbers as floats, a byte-order mark, and names with quotes, NUL or emoji were all read. Dropping or nulling any one field or item of an alarmed checkpoint was refused.
- **Long histories,** such as 500,000 small ramps, or 100,000 ramps that were each undone. The slowest took 10 s in all: a year of hourly ramps of 100 arms, a restart and an undo. None took over 450 MB.
- **The ban through another package** that calls the override or `Monitor.new`. It didn't build.

### More gaps for the owner to decide
As above, none counts as a bug, and the plan is an even split of two arms at a rate of 0.001.

7. **Saving after each call, as README.md says to, can lose an alarm in a server.** Each request called the shared monitor, and then `io.save` with its checkpoint. The checks [5000, 4700] and [5300, 4700] were sent at once. In 81 of 200 tries, the file was left with the older checkpoint, though a caller had been told `alarmed`. Restarted from one, the server assigned users with no tag. Two ramps at once lost the later in 98 of 200. This is a way into gap 6 that needs no crash or edit. README.md leaves storing to the user, but doesn't say that saves must take turns.
8. **One check that's too high blinds the monitor, while assignment goes on.** Check [5000, 5000], and then [50000, 50000] by mistake, as when logs are counted ten times. The true counts [20000, 5000] and [40000, 5000] are then rejected as shrunk, and users are still assigned, with no tag. Neither a restart nor a ramp helps. After a ramp, [[40000, 5000], [100000, 0]] is rejected for its first row, which hides the second. SPEC.md asks for those rejections, but README.md doesn't say what to do when they go on.
9. **A fault that starts late is caught much later, even with no ramp.** An arm that gets nobody is caught after 126 users at the start, after 4,566 if a million sound users came first, and after 50,342 if a hundred million did. README.md says only that its figures are for a fault that's there from the start.
