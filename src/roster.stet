// The fifteen children, youngest first. Each has an initial of their own, for quick typing.

pub table Farm | surname: Str {
  aldous       | "Aldous"
  brandt       | "Brandt"
  crewe        | "Crewe"
  dunn         | "Dunn"
  eskell       | "Eskell"
}

// A quiet child nods through every lesson, whatever they make of it.
pub table Child | first_name: Str | age: Int | farm: Farm | is_quiet: Bool | dream: Str {
  ada           | "Ada"           | 6        | :aldous    | false          | "count the hens in at night"
  ben           | "Ben"           | 6        | :brandt    | true           | "be trusted with the egg basket"
  cora          | "Cora"          | 7        | :crewe     | false          | "go to the shop alone"
  davy          | "Davy"          | 7        | :dunn      | false          | "keep the score at skittles"
  elsie         | "Elsie"         | 8        | :eskell    | true           | "follow a knitting pattern"
  finn          | "Finn"          | 8        | :aldous    | false          | "save up for a pocket knife"
  greta         | "Greta"         | 9        | :brandt    | false          | "make change at the market stall"
  hugh          | "Hugh"          | 9        | :crewe     | true           | "tally the flock at shearing"
  ivy           | "Ivy"           | 10       | :dunn      | false          | "keep the dairy book"
  jonah         | "Jonah"         | 10       | :eskell    | false          | "lay out the new orchard"
  kit           | "Kit"           | 11       | :aldous    | true           | "check the miller's weights"
  lena          | "Lena"          | 11       | :brandt    | false          | "help at the post office"
  milo          | "Milo"          | 12       | :crewe     | false          | "be apprenticed to the joiner"
  nell          | "Nell"          | 12       | :dunn      | false          | "try for the county scholarship"
  otto          | "Otto"          | 13       | :eskell    | true           | "be a clerk on the railway"
}

// How many of the examination's papers the inspector expects a child of this age to pass.
pub fn Child.standard(self) -> Int { @age - 3 }

expect Set.of(Child.all.map(child => child.name[0])).size == 15
