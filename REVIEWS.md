# Reviews
## 2027-01-07, of commit 7d76ab2
**No bug was found.**

### What was tried
Everything went through built programs that import the package.
- 500 random runs of 80 checks, ramps, undos, overrides and JSON restarts, with 1 to 8 arms, rates from 5e-324 to just under 1, and odd plan names. Every refusal, p-value and sampled bucket matched a model written apart from the code.
- 3,000 checks with shares down to one part and counts up to about 2^63. The p-values were within 2 parts in 10^12 of a 70-digit reference.
- Users' arms against libxxhash, for empty, accented and 100,000-byte ids.
- The ticket's six cases, and README.md's examples and its two figures for how soon a skew is caught.
- Times for up to 1,000 arms or 20,000 ramps, and nine patterns of ramps and undos. The slowest step took 9 s: a restart after 1,000 small ramps of 1,000 arms, all undone.
- A checkpoint cut at every byte, doubled, and with each byte dropped in turn. None lost its alarm.
- Fourteen ways around README.md's two limits, such as an alias, a stored function and a field's default. None built.

Callers that race weren't tried, beyond the project's own tests.

### Gaps for the owner to decide
Each follows a ticket, README.md or NOTES.md, so none counts as a bug, but each could hurt a user. The plan is an even split of two arms at a rate of 0.001, unless it says otherwise.

1. **Stages can hide a fault that's in all of them, for good.** The ramp ticket asks for the product of the stages' factors, and expects only that a sound stage makes a later fault "somewhat slower" to catch. But a short, skewed stage has a factor below 1 too. Here are 200,000 users, split 50.5 to 49.5 in every stage, with each ramp to the same shares:

   | Stages | Each row | p-value | Status |
   |-|-|-|-|
   | 1 | [101000, 99000] | 0.00068 | alarmed |
   | 2 | [50500, 49500] | 0.0051 | watching |
   | 5 | [20200, 19800] | 0.62 | watching |
   | 20 | [5050, 4950] | 1 | watching |

   With 1,000 of the last row, which is ten million users, it's still 1. With random noise added to 100 such stages, 6 runs of 100 raised the alarm. An undo splits the evidence in the same way. The named gap can be large too: with ten arms, an arm that gets nobody is caught after 450 users, but after 8,217 if 20 sound stages of a million users came first. Is that acceptable for teams that ramp often?
2. **After an override, no later fault stops assignment.** Check [5300, 4700], override, ramp to 900,000 and 100,000, and check [[5300, 4700], [0, 100000]]. The p-value is 0, and users are still assigned, tagged. An alarmed monitor can undo only after an override, so undoing a ramp that raised the alarm switches the alarm off for that monitor. Under the ban, that ramp can't be undone at all.
3. **A restart halts an overridden experiment.** Restart the monitor of 2, and `assign` fails with `Halted` until someone overrides again.
4. **An undo that's sent twice undoes two ramps.** Ramp 99/1 to 50/50 and then to 10/90, and send the undo twice: the shares are 99/1. README.md says to look at `stage()` first, but an undo can't name the stage that it's meant for, so two operators can both look and both undo. README.md's sample port doesn't list `stage`, though adding it works.
5. **A checker that hasn't heard of an undo can't raise the alarm.** After a ramp and an undo, the check [[6000, 4000], [0, 0]] is rejected for its missing row, and assignment goes on. This bears on the open question in NOTES.md.
6. **A stale or edited checkpoint loses the alarm, with no warning.** Save, check [5300, 4700], restore the earlier save, and check [5300, 5300]: it's watching, and assigns with no tag. Changing 4700 to 5300 in an alarmed checkpoint's worst counts does the same, and the ban can't stop either.
