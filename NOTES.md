# Notes

## Rules that must always hold
1. A child can't master a skill without its foundations, and never loses a skill once it's mastered.
2. Everything that a child chalks, the answer and the working alike, comes from applying their own misunderstandings to the problem shown. Nobody makes a random slip.
3. Two children who each hold just one mistake, and not the same one, never leave the same wrong slate for any sum that can be set.
4. Tutors pass on only what they themselves believe, only in the skill that's set, and make a pupil no surer of it than they are.
5. An absent pupil learns nothing that day, and the log credits them with no lesson, quiz, cure or afternoon on it.
6. The teacher has three hours a day, however often it's saved and resumed. An order that's refused costs nothing and leaves no entry in the log.
7. The register and the examination never credit a child with a skill that the child hasn't mastered.
8. The spring report blames a tutor or a lesson only for a mistake that the child picked up there.
9. The log tells only what happened and what the teacher could see. It never gives away a hidden mind, a quiet child's least of all.
10. The same seed and orders set the same sums, and every child learns and passes the same. A change to what slates show mustn't alter a seed's year, and nor must keeping or reading the log.
11. Saving, refused or not, and resuming change nothing in the year. No skill, mistake, mark or log entry is lost, nor who caught what from whom, and the rest of the year goes as it would have.
12. A save that fails leaves the earlier one whole.
13. Only `save anyway` replaces a saved year of another seed or a later day, even if two games save at once.

## Other rules that a player would notice

### Orders
- Capitals don't matter, and words are parted by commas or any kind of space. As a tutor, `n` is Nell and `no` is none.
- Those who are called to the bench but away are left out, and take no seat. Unused hours are lost.
- The end of input ends the game, as `quit` does, with no examination.

### Learning
- Smaller classes learn faster, from the teacher or a tutor, and each child has a hidden pace. Those who are away, or who won't heed the tutor, don't count toward a class.
- A lesson often breeds a mistake in a child who lacks the skill's foundations. A first lesson sometimes does so anyway, and so does working alone while unsure.
- A lesson or a sound tutor wears a mistake down slowly. The lesson that wears one away can breed another, but never the same one.
- A mistaken tutor soon undoes a half-learned method, and a tutor who doesn't know the skill wastes the pupils' afternoon.
- A tutor has one group at a time, and works alone at their own table's exercise when they have no pupils.
- Ben, Elsie, Hugh, Kit and Otto are quiet: their faces show nothing in a lesson, and they never doodle. The others doodle when they were already sure of the exercise, rightly or wrongly.

### Slates
- Only these mistakes show outside their own skill: twins in adding and carrying, those of adding in carrying, those of taking away in borrowing, those of carrying in multiplying, and a wrong table in multiplying, division and fractions. They're marked wrong there like any other. Counting back is a chant of its own, so no mistake in counting spoils it.
- An answered carrying or multiplying slate, right or wrong, has a line under the answer, at the left: the ones column as the child worked it, top figure first, before anything is carried. It's there wherever the slate is drawn, but not in the glance at home time.
- At each figure of a division, the child says the divisor's table in their own way, nine steps at most, and stops before it passes the number being divided. The count of steps is the answer's figure. What's left over is that number less the last one said, or all of it if none was said. No-leftovers throws that away, and closed-gap leaves out a figure of 0.
- A number that's jotted in a division can have three figures. It keeps a space before it, and the line still ends under the ones.
- For a/b + c/d, the child works b x d, a x d and c x b by their own table, with the first number counting the steps. Same-tops uses that bottom, and straight-across multiplies nothing. So tail-off shows only where 6/7 is added, since no other sum that's set takes a sixth step.

### Marks
- A quiz or the examination needn't expose a mistake, since some problems don't bring it out, and an unsure child finishes fewer of them. A child with a wrong method who gets their sums right is marked "shaky", however many they finish.
- The register holds each child's last quiz, and mastery of a skill fills in its foundations.
- The spring report traces a mistake that's still believed to where the child last picked it up.

### The log
- A child's page has a line for each hour that they were called to, attended or missed, and one for each afternoon. A correction goes under the mistake's own skill, tutoring under the skill explained, and `away` under the exercise of the table where they sit.
- A doubt can come from a wrong sum in a quiz or at home time. An unanswered sum is neither wrong nor right.
- Only three things settle a doubt in a skill, and each has to come after the wrong sum:
  - The cure of any mistake that can show in that skill, whichever mistake spoiled the slate.
  - `followed`, `knew it`, "nearly there" or "mastered", in that skill or in any that rests on it.
  - Two right home-time sums running in that skill, with a lesson in it or a tutor's help. The help may come as late as the second sum's own afternoon. Tutoring others isn't such help.
- The chart counts lessons attended and afternoons in school, tutoring included. A count of two figures grows to the left, and a dot can take a `!`. A `*` goes by the latest lesson, quiz, cure or sum that's entered under that skill, and `not theirs` isn't a cure. A `#` takes no `*`.
- Those whom a child in doubt has tutored are named once each, youngest first, whether it was before the wrong sum or after.
- A table's description ends with the warning of a tutor in doubt even if the table is empty or the tutor is away. The tutor still serves.

### Saving
- `--resume` refuses a save that's damaged or can't be read, as it does one that's cut short. It refuses a pipe or a device without waiting on it.
- A save that has replaced the earlier one counts as saved, even if the disk then fails to sync the folder. A power cut could then bring the earlier one back.
- If a fault of the disk hides what `school.save` holds, `save` replies that the year couldn't be saved, and `save anyway` goes ahead. A file that the player may not read isn't guarded, since `--resume` wouldn't take it up.
