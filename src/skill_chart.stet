// The layout that the register, the log and the spring report share: a row for each child, and a
// column for each skill.
import ./paper { Mark }
import ./roster { Child }
import ./skills { Skill }

// A longer text grows to the left, and the flag stands just after it.
pub data Cell { text: Text, flag: Char = ' ' }

pub fn heading() -> Text {
  " ".repeat(9) + Skill.all.map(skill => " {skill.name[..3]}").join("")
}

pub fn row(child: Child, cell_for: fn(Skill) -> Cell) -> Text {
  var line = child.first_name.pad_end(6) + "{child.age} ".pad_start(3)
  for skill in Skill.all {
    cell = cell_for(skill)
    for _ in cell.text.size..3 { line.push(' ') }
    line.add(cell.text)
    line.push_char(cell.flag)
  }

  line
}

pub fn mark_cell(mark: Mark?) -> Cell { Cell { text: mark?.symbol else "." } }

pub fn key_to_marks() -> Text {
  Mark.all.map(mark => "{mark.symbol} {mark.meaning}").join("  ")
}
