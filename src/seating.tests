fn nell_with_the_wrens() -> Seating {
  var seating = Seating()
  seating.set_exercise(:wrens, :add)
  seating.appoint(:wrens, :nell)
  seating
}

test "a tutor gives up her own exercise, and only younger children heed her" {
  var seating = nell_with_the_wrens()
  seating.seat(:milo, :wrens)
  expect seating.activity(:nell, Child.all) == :tutoring(:add)
  expect seating.activity(:ada, Child.all) == :tutored(:add, :nell)
  expect seating.activity(:milo, Child.all) == :alone(:add)
}

test "pupils work alone when the tutor is away, and so does a tutor when they are" {
  seating = nell_with_the_wrens()
  expect seating.activity(:nell, [:ada]) == :away
  expect seating.activity(:ada, [:ada]) == :alone(:add)
  expect seating.activity(:nell, [:nell]) == :alone(:times)
}

test "nobody is in two places at once" {
  var seating = nell_with_the_wrens()
  seating.appoint(:robins, :nell)
  seating.appoint(:plovers, :otto)
  expect seating.tutor(:wrens) is none
  expect seating.activity(:nell, Child.all) == :tutoring(:subtract)
  expect seating.pupils_of(:otto, Child.all) == [:milo]
}
