import random
import ./mind { Mind }
import ./minds { master_of, sure_of }
import ./problems { draw }
import ./skills { Flaw }
import ./slate { attempt }

test "slates show the working, right or wrong" {
  problem = Problem.subtract_columns(52, 38)
  drawn = draw_slates([
    ("Ada", attempt(master_of(:borrow), problem)),
    ("Ben", attempt(sure_of(:free_ten), problem)),
    ("Cora", attempt(Mind(), problem)),
  ])
  expect drawn.join("\n") == """
    +- Ada ------------------+ +- Ben ------------------+ +- Cora -----------------+
    |            4 12        | |            5 12        | |                        |
    |            5  2        | |            5  2        | |            5  2        |
    |         -  3  8        | |         -  3  8        | |         -  3  8        |
    |        --------        | |        --------        | |        --------        |
    |            1  4        | |            2  4        | |               ?        |
    +- right ----------------+ +- WRONG: it's 14 -------+ +- not tried ------------+
    """
}

test "a sum in one line" {
  child = sure_of(:no_zero)
  expect in_one_line(attempt(child, :write_in_figures(305))) == "three hundred and five = 35"
  expect in_one_line(attempt(child, :write_in_figures(742))) == "seven hundred and forty-two = 742"
  expect in_one_line(attempt(child, :write_in_figures(190))) == "one hundred and ninety = 190"
  expect in_one_line(attempt(child, :divide(416, 4))) == "416 / 4 = ?"
}

test "the chalk stays inside the frame" {
  flaw = each(Flaw.all)
  var rng = random.new(4)
  for _ in 0..100 {
    problem = draw(flaw.skill, edit rng)
    for child in [sure_of(flaw), master_of(flaw.skill)] {
      expect draw_slates([("Ada", attempt(child, problem))]).all(line => line.size == 26)
    }
  }
}
