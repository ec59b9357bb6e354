test "the register shows only what a quiz has found" {
  var school = School(1)
  expect register(school, Seating())[15]
    == "Otto  13   .   .   .   .   .   .   .   .   .   .      10  Plovers"
  _ = school.quiz([:otto], :subtract)
  expect register(school, Seating())[15]
    == "Otto  13   #   .   #   .   .   .   .   .   .   .      10  Plovers"
}

test "a group says who won't heed its tutor" {
  var seating = Seating()
  seating.appoint(:plovers, :nell)
  expect describe_group(:plovers, School(1), seating) == [
    "Plovers: times, tutored by Nell",
    "  Milo 12, Nell 12, Otto 13",
    "  Milo and Otto won't heed Nell. A pupil must be younger, and not a tutor.",
  ]
}

test "the notebook describes every mistake" {
  flaw = each(skills.Flaw.all)
  expect page(flaw.skill).any(line => line.contains(flaw.word()) and line.contains(flaw.habit))
}

test "every page fits in 80 columns" {
  var school = School(1)
  school.end_day(Seating())
  pages = help()
    + room(school, Seating())
    + slates(Child.all, school)
    + register(school, Seating())
    + contents()
    + Skill.all.flat_map(page)
    + almanac(school)
  for line in pages { expect line.size <= 80 }
}
