// Whole years that earlier builds played. A seed's year has to stay as it was.
import ./game { Game }
import ./helpers { play }

// This year was recorded before slates showed the ones column, or a wrong table spoiled a division.
test "a seed's year keeps its sums and its passes" {
  day = [
    "teach swifts divide",
    "quiz plovers fractions",
    "teach wrens add",
    "set plovers fractions",
    "set swifts divide",
    "tutor robins nell",
    "next",
  ]
  var game = Game(34), evening = ""
  while not game.is_over() { evening = play(edit game, day) }

  for sum in ["Ada    5 on from 46", "Elsie  11 - 6", "Ivy    963 / 3", "Otto   1/2 + 4/7"] {
    expect evening.contains("{sum} = ")
  }

  passes = game.school.examination().map(outcome => outcome.passes())
  expect passes == [0, 2, 0, 0, 3, 3, 2, 3, 3, 4, 5, 5, 3, 6, 6]
}

// The orders of twenty days, each of which begins at the margin.
const careful_year = """
  almanac; quiz cora davy elsie finn greta hugh count;
    quiz elsie finn greta hugh ivy jonah add; quiz greta hugh ivy jonah kit lena subtract;
    group swifts otto; set plovers place; group plovers greta jonah kit lena; group robins ivy;
    group quails cora; tutor wrens kit; tutor robins milo; tutor plovers otto;
    tutor quails nell; next;
  correct davy circling; correct jonah teen-flip; teach greta jonah place; group swifts lena;
    tutor wrens jonah; tutor quails lena; next;
  teach elsie hugh subtract; teach ada ben davy count; teach cora davy add; group swifts greta;
    group plovers hugh; group quails davy; next;
  correct greta crowding; correct ivy skip-ten; teach finn ivy subtract; group plovers elsie;
    group quails ada; tutor wrens lena; tutor robins nell; tutor quails kit; next;
  teach greta jonah carry; quiz ivy kit nell place; quiz greta kit lena nell otto carry;
    group terns greta kit lena otto; group swifts ivy jonah nell; group robins davy;
    group quails ben; tutor wrens none; tutor robins kit; tutor swifts otto;
    tutor plovers nell; tutor quails lena; next;
  teach kit borrow; teach kit borrow; teach ada ben add; group plovers finn; tutor robins finn;
    tutor swifts none; tutor plovers kit; tutor quails davy; next;
  teach finn hugh place; teach finn hugh place; teach ada cora davy subtract;
    group swifts hugh; group robins ada cora; tutor robins milo; tutor swifts kit;
    tutor plovers hugh; tutor quails finn; next;
  teach ada ben cora davy subtract; quiz ada cora subtract; quiz finn milo place;
    group swifts milo; group plovers davy; group robins ben; tutor robins hugh;
    tutor plovers milo; tutor quails none; next;
  teach hugh ivy jonah nell carry; teach hugh ivy nell carry; teach greta jonah lena borrow;
    group terns jonah; tutor robins nell; tutor swifts otto; next;
  teach greta ivy jonah lena borrow; teach greta ivy jonah lena borrow; correct ben skip-ten;
    set wrens times; group wrens jonah lena; group terns ivy; tutor robins milo;
    tutor plovers greta; tutor terns lena; next;
  teach kit lena times; teach kit lena times; correct jonah from-zero; group wrens kit;
    group terns hugh; group plovers cora; group quails nell; tutor terns kit; next;
  correct finn teen-flip; correct nell ten-fingers; teach ivy jonah times; set quails multiply;
    group quails lena; group wrens ivy; group swifts elsie nell; tutor wrens lena; next;
  correct nell ten-fingers; teach nell add; teach lena multiply; tutor robins none;
    tutor plovers none; tutor terns none; next;
  correct hugh skip-ten; correct nell ten-fingers; teach nell add; group robins hugh;
    tutor robins milo; tutor plovers jonah; next;
  correct nell lost-carry; teach elsie nell carry; teach lena multiply; tutor wrens none;
    tutor robins jonah; tutor plovers ivy; next;
  correct milo crowding; teach finn milo carry; quiz nell otto borrow; group wrens nell otto;
    group swifts finn; tutor robins ivy; tutor plovers lena; next;
  correct finn wrong-carry; teach nell times; teach nell times; group terns hugh milo;
    tutor robins none; tutor swifts greta; tutor plovers none; tutor terns ivy; next;
  teach milo times; teach milo times; teach nell multiply; group quails nell; group wrens milo;
    tutor wrens nell; next;
  teach kit milo nell multiply; teach kit milo nell multiply; teach kit milo multiply;
    set robins divide; group robins milo nell; tutor wrens none; tutor swifts lena;
    tutor terns kit; next;
  teach milo nell divide; teach milo nell divide; quiz milo nell divide; tutor swifts none;
    tutor terns nell; next
  """

test "a well-taught year brings most of the children up to standard" {
  var game = Game(0)
  expect play(edit game, careful_year.split(';').list()).ends_with("""
    == The spring examination ====================================================
              cou add sub pla car bor tim mul div fra  autumn  now  needs
    Ada    6   #   #   #   -   -   -   -   -   -   -        0    3      3  PASS
    Ben    6   #   #   #   -   -   -   -   -   -   -        0    3      3  PASS
    Cora   7   #   #   +   #   -   -   -   -   -   -        1    3      4
    Davy   7   #   #   #   #   -   -   -   -   -   -        0    4      4  PASS
    Elsie  8   #   #   #   #   #   -   -   -   -   -        2    5      5  PASS
    Finn   8   #   #   #   +   X   -   -   -   -   -        2    3      5
    Greta  9   #   #   #   #   #   #   -   -   -   -        3    6      6  PASS
    Hugh   9   #   #   #   #   #   #   -   -   -   -        2    6      6  PASS
    Ivy   10   #   #   #   #   #   #   #   -   -   -        3    7      7  PASS
    Jonah 10   #   #   #   #   #   #   #   -   -   -        3    7      7  PASS
    Kit   11   #   #   #   #   #   #   #   #   -   -        5    8      8  PASS
    Lena  11   #   #   #   #   #   #   #   #   -   -        5    8      8  PASS
    Milo  12   #   #   #   #   #   #   #   #   +   -        5    8      9
    Nell  12   #   #   #   #   #   #   #   #   #   -        5    9      9  PASS
    Otto  13   #   #   #   #   #   #   #   -   -   -        7    7     10
    - not begun  X makes mistakes  ~ shaky  + nearly there  # mastered

    Mistakes that tutors handed down:
      Hugh gave skip-ten to Ben.

    Mistakes still believed:
      Finn: lost-carry (made up alone).

    And so, this summer:
      Ada is ready to count the hens in at night.
      Ben is ready to be trusted with the egg basket.
      Cora is very nearly ready to go to the shop alone.
      Davy is ready to keep the score at skittles.
      Elsie is ready to follow a knitting pattern.
      Finn must wait another year to save up for a pocket knife.
      Greta is ready to make change at the market stall.
      Hugh is ready to tally the flock at shearing.
      Ivy is ready to keep the dairy book.
      Jonah is ready to lay out the new orchard.
      Kit is ready to check the miller's weights.
      Lena is ready to help at the post office.
      Milo is very nearly ready to be apprenticed to the joiner.
      Nell is ready to try for the county scholarship.
      Otto must wait another year to be a clerk on the railway.

    Up to standard: 11 of 15. Skills mastered since autumn: 44.
    The inspector caps his pen. "I have seen town schools with four teachers do
    worse. You shall have a new stove."
    """)
}
