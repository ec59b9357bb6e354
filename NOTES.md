# Notes

## Open questions
None.

The owner has answered these earlier ones:
- Each mistake leaves a slate of its own (rule 9).
- A wrong table shows in division and fractions. No other mistake spreads further than the list below says, and counting back stays a chant of its own.
- A quiz or the examination needn't always expose a mistake. "Shaky" is the honest mark for a child who was lucky or slow.
- Children don't forget (rule 7).
- A year resumes with the hours that were left (rule 5).
- Leaving neither saves nor asks.

## Rules that must always hold
1. A child can't master a skill without its foundations.
2. Everything that a child chalks, the answer and the working alike, comes from applying their own misunderstandings to the problem shown. Nobody makes a random slip.
3. Tutors pass on only what they themselves believe, only in the skill that's set, and make a pupil no surer of it than they are.
4. An absent pupil learns nothing that day.
5. The teacher has three hours a day, however often it's saved and resumed. An order that's refused costs nothing and leaves no entry in the log.
6. The register and the examination never credit a child with a skill that the child hasn't mastered.
7. A mastered skill is never lost.
8. The spring report blames a tutor or a lesson only for a mistake that the child picked up there.
9. Two children who each hold just one mistake, and not the same one, never leave the same wrong slate for any sum that can be set.
10. The same seed and orders set the same sums, and every child learns and passes the same. A change to what slates show mustn't alter a seed's year, and nor must keeping or reading the log, or stopping and resuming.
11. The log tells only what happened and what the teacher could see. It never gives away a hidden mind, a quiet child's least of all.
12. The log never credits a child with a lesson, quiz, cure or afternoon on a day when they were away.
13. Nothing is lost between saving and resuming: no skill, mistake, mark or log entry, nor who caught what from whom.
14. Saving, refused or not, changes nothing in the year that's being played.
15. A save that fails leaves the earlier one whole.
16. Only `save anyway` replaces a saved year of another seed or a later day, even if two games save at once.

## Other rules that a player would notice
- A child is up to standard on passing as many papers as their age less three, in any skills.
- Smaller classes learn faster, from the teacher or a tutor, and each child has a hidden pace. Those who are away, or who won't heed the tutor, don't count toward a class.
- Without its foundations, a skill is marked no better than "shaky", and lessons in it often breed a mistake. A first lesson sometimes does so anyway, and so does working alone while unsure.
- Only these mistakes show outside their own skill: twins in adding and carrying, those of adding in carrying, those of taking away in borrowing, those of carrying in multiplying, and a wrong table in multiplying, division and fractions. They're marked wrong there like any other. Some problems don't bring a mistake out.
- An answered carrying or multiplying slate, right or wrong, has a line under the answer, at the left: the ones column as the child worked it, top figure first, before anything is carried. It's there wherever the slate is drawn, but not in the glance at home time.
- At each figure of a division, the child says the divisor's table in their own way, nine steps at most, and stops before it passes the number being divided. The count of steps is the answer's figure. What's left over is that number less the last one said, or all of it if none was said. No-leftovers throws that away, and closed-gap leaves out a figure of 0.
- A number that's jotted in a division can have three figures. It keeps a space before it, and the line still ends under the ones.
- For a/b + c/d, the child works b x d, a x d and c x b by their own table, with the first number counting the steps. Same-tops uses that bottom, and straight-across multiplies nothing. So tail-off shows only where 6/7 is added, since no other sum that's set takes a sixth step.
- A child with no method leaves the sum unanswered, and an unsure one finishes fewer sums in a quiz.
- A child with a wrong method who happens to get their sums right is marked "shaky", however many they finish.
- A lesson or a sound tutor wears a mistake down slowly. The lesson that wears one away can breed another, but never the same one. A correction cures it at once, and does nothing for a child who doesn't hold it.
- A mistaken tutor soon undoes a half-learned method, but can't mislead a child who has mastered the skill.
- A tutor who doesn't know the skill wastes the pupils' afternoon. Pupils get what the tutor believed at noon.
- A tutor has one group, gives up their own exercise, and grows surer of what they explain. Appointed tutors are never tutored, and work alone when they have no pupils.
- Those who are called to the bench but away are left out, and take no seat. Unused hours are lost.
- Ben, Elsie, Hugh, Kit and Otto are quiet: their faces show nothing in a lesson, and they never doodle. The others doodle when they were already sure of the exercise, rightly or wrongly.
- The register holds each child's last quiz, and mastery of a skill fills in its foundations.
- A child's page in the log has a line for each hour that they were called to, attended or missed, and one for each afternoon. A correction goes under the mistake's own skill, tutoring under the skill explained, and `away` under the exercise of the table where they sit.
- A wrong sum, in a quiz or at home time, puts a child in doubt in that skill. The doubt keeps the latest wrong slate and its day. An unanswered sum is neither wrong nor right.
- A cure settles a doubt in each skill where that mistake can show, whichever mistake spoiled the slate.
- `followed`, `knew it`, "nearly there" and "mastered" settle a doubt in that skill, and in all that it rests on.
- A second right home-time sum running in a skill settles a doubt in it, if by then the child has had a lesson in it or been tutored in it. All three come after the wrong sum, and the help may be as late as the second sum's own afternoon. Tutoring others isn't such help. Nothing else settles a doubt.
- The log's chart counts lessons attended and afternoons in school, tutoring included. A count of two figures grows to the left, and a dot can take a `!`. A `*` goes by the latest lesson, quiz, cure or sum that's entered under that skill, and `not theirs` isn't a cure. A `#` takes no `*`.
- Those whom a child in doubt has tutored are named once each, youngest first, whether it was before the wrong sum or after.
- A table's description ends with a warning if its tutor is in doubt in its exercise, even if the table is empty or the tutor is away. The tutor still serves.
- The spring report traces a mistake that's still believed to where the child last picked it up.
- In an order, capitals don't matter, and words are parted by commas or any kind of space. As a tutor, `n` is Nell and `no` is none.
- The end of input ends the game, as `quit` does, with no examination and no save.
- A save that's been damaged, or can't be read, is refused like one that's cut short. So is anything but an ordinary file or a link to one, without waiting on it.
- A save that has replaced the earlier one counts as saved, even if the disk then fails to sync the folder. A power cut could then bring the earlier one back.
- If a fault of the disk hides what `school.save` holds, `save` replies that the year couldn't be saved, and `save anyway` goes ahead. A file that the player may not read isn't guarded, since `--resume` wouldn't take it up.
