# Notes

## Open questions
- Should a year be saved between runs? The spec doesn't ask for it, so the program touches no files, and a year is short enough for one sitting.
- Should children forget? The spec says only that absences leave gaps. Here a gap is what a child missed while the others went on, and a mastered skill is never lost.
- Should a mistake in a foundation show in all the work that rests on it? The spec says only where wrong answers come from. Here a child who leaves out 11 in counting up still says it in counting back, and one who makes 3 x 4 = 8 still gets 1/3 + 1/4 = 7/12. They just stay shaky. Carrying each mistake through would give more clues, and would need a rule for each, such as how to divide by a wrong table.
- Should a quiz or the examination always expose a mistake? Here an unsure child may not reach the sum that would show it, and two mistakes can cancel out, so the child is marked "shaky". Setting each child's telling sum first would make quizzes surer, and the game easier.
- Should each mistake leave a slate of its own? Here ten-fingers and lost-carry both give 47 + 38 = 75 with no jottings, so a fair diagnosis can waste an hour. A quiz in adding tells them apart. The slate could show the counting instead.

## Rules that must always hold
1. A child can't master a skill without its foundations.
2. A wrong answer comes from applying that child's actual misunderstanding to the problem shown. Nobody makes a random slip.
3. Tutors pass on only what they themselves believe, only in the skill that's set, and make a pupil no surer of it than they are.
4. An absent pupil learns nothing that day.
5. The teacher has three hours a day, and an order that's refused costs nothing.
6. The register and the examination never credit a child with a skill that the child hasn't mastered.
7. A mastered skill is never lost.
8. The spring report blames a tutor or a lesson only for a mistake that the child picked up there.

## Other rules that a player would notice
- A child is up to standard on passing as many papers as their age less three, in any skills.
- Smaller classes learn faster, from the teacher or a tutor, and each child has a hidden pace. Those who are away, or who won't heed the tutor, don't count toward a class.
- Without its foundations, a skill is marked no better than "shaky", and lessons in it often breed a mistake. A first lesson sometimes does so anyway, and so does working alone while unsure.
- A mistake in a foundation can also show in adding, carrying, borrowing and multiplying, but in no other skill. Some problems don't bring a mistake out.
- A child with no method leaves the sum unanswered, and an unsure one finishes fewer sums in a quiz.
- A child with a wrong method who happens to get their sums right is marked "shaky", however many they finish.
- A lesson or a sound tutor wears a mistake down slowly. The lesson that wears one away can breed another, but never the same one. A correction cures it at once, and does nothing for a child who doesn't hold it.
- A mistaken tutor soon undoes a half-learned method, but can't mislead a child who has mastered the skill.
- A tutor who doesn't know the skill wastes the pupils' afternoon. Pupils get what the tutor believed at noon.
- A tutor has one group, gives up their own exercise, and grows surer of what they explain. Appointed tutors are never tutored, and work alone when they have no pupils.
- Those who are called to the bench but away are left out, and take no seat. Unused hours are lost.
- Ben, Elsie, Hugh, Kit and Otto are quiet: their faces show nothing in a lesson, and they never doodle. The others doodle when they were already sure of the exercise, rightly or wrongly.
- The register holds each child's last quiz, and mastery of a skill fills in its foundations.
- The spring report traces a mistake that's still believed to where the child last picked it up.
- In an order, capitals don't matter, and words are parted by commas or any kind of space. As a tutor, `n` is Nell and `no` is none.
- The end of input ends the game, as `quit` does, with no examination.
