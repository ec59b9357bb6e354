# Reviews

## 2027-01-08, of 51e44bf (saving and resuming)
No bug was found.

### What was tried, on the built program
- 2,000 random years, each played straight through and again in 13 sittings, saved at random points. Every reply matched, as did each resumed room and the play after each `save`. Nothing panicked, and no line was wider than 80 columns.
- In those years, the last afternoon's 17,844 answers (all but place value) matched separately written arithmetic, given the mistakes in the spring report. No pass lacked its foundations, and every `#` in the register was a pass. No wrong fraction is the right one in other terms.
- A save that's cut at each byte, has a bit changed in each byte, is doubled or has bytes added. Also no file, a folder, a loop of links and a gigabyte of zeros. Each is refused by name, with exit 1.
- Saving through a link and a dangling one, to a full device, over a limit on file size, and in a folder that's been removed. The save that met the limit left the earlier one whole.
- Three games saving at once while a fourth resumes, and then killed, 100 times. The save always resumed. A kill can leave a hidden `.school.save.….saving~` file beside it.
- Saving on day 20 with no hours left, odd options, the largest and smallest seeds, a real terminal, CRLF, a line of 100 MB, and the game's own output and save as its orders.

Power cuts weren't tried, beyond reading the simulated tests.

### For the owner to decide
These look deliberate, but could hurt a player.

1. **A year that's saved partway through a morning doesn't resume with three hours.** With `--seed 7`, `teach w count`, `quiz p times` and `save`, `--resume` prompts `[Day 1: 1 hour left]`. The ticket says "the prompt for the morning's three hours", but that would allow any number of lessons in a day. It's the open question in NOTES.md.
2. **A new year's `save` destroys another year, with no warning.** Save on day 20, start again without `--resume`, and `save`. The old year can't be got back. The ticket does say "replacing any earlier save".
3. **Leaving gives no warning of unsaved days.** After `save`, `next` and Ctrl-D, the game ends without a word, and resumes on day 1. `quit` doesn't ask either.
4. **Curing one mistake lifts the warning on a tutor who still has another.** With `--seed 88`, `next`, `tutor terns jonah` and `set terns carry`, the game warns of Jonah. After `correct jonah ten-fingers` it doesn't, though `quiz jonah carry` shows 15 + 17 = 212. The log's ticket asks for this rule.
5. **`--resume` waits in silence if `school.save` is a named pipe,** where other things that aren't a save get an error. A player is unlikely to meet this.
6. **A year can be called saved when the folder's sync has failed,** so a power cut could bring back the earlier one. NOTES.md names this gap. It wasn't reproduced here.

### What's called proved
In a scratch copy, `stet prove` passed with all five of these slips in place. None is in the program. README.md now says that these jobs are only tested.
- `save` writes a fresh year, not the one that's being played.
- The log is replaced with an empty one each evening.
- A quiz's wrong sum raises no doubt. The claims about doubts share `wrong_slate` with the code.
- Every paper that was begun counts toward a child's standard.
- Multiplying is worked with none of the child's mistakes. The claim about the ones column is on `multiply`, and not on `work`, which calls it.

## 2027-01-08, of b36ba8c (the log, the slates, the report and reading orders)
No bug was found. The review above looked mostly at saving, so this one looked at what's printed.

### What was tried, on the built program
- 3,000 random years, played a line at a time through pipes, with orders in shortened words, capitals and commas. The children's hidden minds were read from a save after each lesson, correction and afternoon but the last. A separate model, written for this review, agreed with all of these:
  - 662,182 slates in all ten skills, with their jottings and marks, given that child's own mistakes. This includes place value.
  - Faces, doodles, cures, who was away, who tutored whom, and each description of a table, with its warning.
  - The register, the log's chart, its pages, and the day and slate of each doubt.
  - The spring report's figures, who gave which mistake to whom, and where each one that's still believed came from. Nobody had a tutor on day 20.
- In that model, every sum that can be set, with every mix of two or more mistakes that can show in it. No mix leaves a wrong slate that points only to a mistake that the child doesn't hold.
- 1,000 random years on the builds from before the slate, log and saving tickets. Each set the same home-time sums, and gave the same passes and blame, as today's. 100 saves from the first build that could save also resumed and ended alike.
- 18,130 saves with one byte changed and the checksum mended. Each was refused by name, or else ran with no panic.
- Orders with a NUL, bad UTF-8, escape codes, a byte-order mark, a lone CR, rare spaces, missing or swapped words, an empty table, and four million names. The whole school at one table, under its youngest child and its oldest.
- A closed input, a folder as input, a full output, saving over a hard link, and replaying an unseeded year from the seed in its title.

### For the owner to decide
These look deliberate, but could hurt a player. The six above still stand.

1. **Two lucky sums lift the warning on a tutor, who then hands the mistake on.** With `--seed 5`, `quiz otto times` shows tail-off in all three sums. After `teach otto times`, `tutor quails otto` and `set quails times`, the game warns of him. After `next` twice it doesn't, since neither home-time sum brought the mistake out. Then `group quails finn`, and the spring report says "Otto gave tail-off to Finn." In the 3,000 years, two right sums settled a doubt 2,079 times while the child still held a mistake in that skill. The log's ticket asks for this rule, and README.md names the gap, but the game's own text doesn't.
2. **A child can "follow eagerly" in the very lesson that breeds a mistake.** With `--seed 221`, `teach greta times` says that she followed eagerly, and `quiz greta times` then shows 6 x 9 = 46. NOTES.md says that a first lesson can breed a mistake, but nothing tells the player that this face can hide one.
3. **Two mistakes that cancel out are marked "shaky" after three right sums.** With `--seed 53`, `set wrens add`, `set robins add`, 19 `next`s, `quiz wrens add` twice and `quiz robins add`, Finn is "shaky (finished 3, 3 right)". He holds twins and first-finger. The owner has accepted this mark, and it's rare: 1,500 of the random years had no such quiz.
4. **The game refuses its own names for the skills.** It prints "Wrens, at counting" and "You spend an hour on adding", but `teach wrens counting` gets "There's no skill called 'counting'. Try 'book'." It costs no hour.
