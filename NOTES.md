# Notes

## Open questions
- Should a year be saved between runs? The spec doesn't ask for it, so the program touches no files, and a year is short enough for one sitting.
- Should children forget? The spec says only that absences leave gaps. Here a gap is what a child missed while the others went on, and a mastered skill is never lost.

## Rules that must always hold
1. A child can't master a skill without its foundations.
2. A wrong answer comes from applying that child's actual misunderstanding to the problem shown. Nobody makes a random slip.
3. Tutors pass on only what they themselves believe.
4. An absent pupil learns nothing that day.
5. The teacher has three hours a day, and an order that's refused costs nothing.
6. The register and the examination never credit a child with a skill that the child hasn't mastered.
