# Reviews

## 2027-01-08, of 51e44bf (saving and resuming)
No bug was found.

### What was tried, on the built program
- 2,000 random years, each played straight through and again in 13 sittings, saved at random points. Every reply matched, as did each resumed room and the play after each `save`. Nothing panicked, and no line was wider than 80 columns.
- In those years, the last afternoon's 17,844 answers (all but place value) matched separately written arithmetic, given the mistakes in the spring report. No pass lacked its foundations, and every `#` in the register was a pass. No wrong fraction is the right one in other terms.
- A save that's cut at each byte, has a bit changed in each byte, is doubled or has bytes added. Also no file, a folder, a loop of links and a gigabyte of zeros. Each is refused by name, with exit 1.
- Saving through a link and a dangling one, to a full device, over a limit on file size, and in a folder that's been removed. The save that met the limit left the earlier one whole.
- Three games saving at once while a fourth resumes, and then killed, 100 times. The save always resumed. A kill can leave a hidden `.school.save.….saving~` file beside it.
- Saving on day 20 with no hours left, odd options, the largest and smallest seeds, a real terminal, CRLF, a line of 100 MB, and the game's own output and save as its orders.

Power cuts weren't tried, beyond reading the simulated tests.

### For the owner to decide
These look deliberate, but could hurt a player.

1. **A year that's saved partway through a morning doesn't resume with three hours.** With `--seed 7`, `teach w count`, `quiz p times` and `save`, `--resume` prompts `[Day 1: 1 hour left]`. The ticket says "the prompt for the morning's three hours", but that would allow any number of lessons in a day. It's the open question in NOTES.md.
2. **A new year's `save` destroys another year, with no warning.** Save on day 20, start again without `--resume`, and `save`. The old year can't be got back. The ticket does say "replacing any earlier save".
3. **Leaving gives no warning of unsaved days.** After `save`, `next` and Ctrl-D, the game ends without a word, and resumes on day 1. `quit` doesn't ask either.
4. **Curing one mistake lifts the warning on a tutor who still has another.** With `--seed 88`, `next`, `tutor terns jonah` and `set terns carry`, the game warns of Jonah. After `correct jonah ten-fingers` it doesn't, though `quiz jonah carry` shows 15 + 17 = 212. The log's ticket asks for this rule.
5. **`--resume` waits in silence if `school.save` is a named pipe,** where other things that aren't a save get an error. A player is unlikely to meet this.
6. **A year can be called saved when the folder's sync has failed,** so a power cut could bring back the earlier one. NOTES.md names this gap. It wasn't reproduced here.

### What's called proved
In a scratch copy, `stet prove` passed with all five of these slips in place. None is in the program. README.md now says that these jobs are only tested.
- `save` writes a fresh year, not the one that's being played.
- The log is replaced with an empty one each evening.
- A quiz's wrong sum raises no doubt. The claims about doubts share `wrong_slate` with the code.
- Every paper that was begun counts toward a child's standard.
- Multiplying is worked with none of the child's mistakes. The claim about the ones column is on `multiply`, and not on `work`, which calls it.
