test "there are three hours in a day" {
  var school = School(1)
  _ = school.teach([:ada], :count)
  _ = school.quiz([:ada], :count)
  _ = school.correct([:ada], :twins)
  expect school.teach([:ada], :count) fails :no_hours_left
}

test "the bench seats six, and calling a child twice gives no second lesson" {
  var school = School(1)
  expect school.teach(Child.all[..7], :count) fails :bench_is_full(7)
  expect school.teach([], :count) fails :nobody_here
  expect school.teach(Child.all[..6], :count).size == 6
  expect school.teach([:ada, :ada], :count).size == 1
}

test "a lesson reaches those who are there, and leaves a gap for the rest" {
  var school = School { ..School(1), day: 7 }
  absent = Child.all.filter(child => school.is_away(child))[0]
  expect school.teach([absent], :fractions) fails :nobody_here
  expect school.teach([:ada, absent], :fractions) == [(:ada, :lost)]
  expect school.pupil(:ada).mind.belief(:fractions).firmness > 0
  expect school.pupil(absent).mind.belief(:fractions).method == :unknown
}

test "a quiet child nods even when lost" {
  var school = School(1)
  expect school.teach([:ada, :ben], :divide) == [(:ada, :lost), (:ben, :nods)]
}

test "a quiz goes in the register" {
  var school = School(1)
  expect school.record(:otto).mark(:count) is none
  _ = school.quiz([:otto], :count)
  expect school.record(:otto).mark(:count) == :mastered
}
