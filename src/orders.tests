const children: List<Text> = Child.all.map(child => "{child.name}")
const groups: List<Text> = Group.all.map(group => "{group.name}")

fn typed(line: Str) -> Order? { parse(line, Seating()) }

fn complaint(line: Str) -> Text {
  _ = typed(line) catch misread { return misread.message }
  panic("the line was understood")
}

test "orders in full" {
  expect typed("teach wrens count") == :teach([:ada, :ben, :cora, :davy], :count)
  expect typed("correct otto upside-down") == :correct([:otto], :upside_down)
  expect typed("group terns ivy kit") == :group(:terns, [:ivy, :kit])
  expect typed("set terns borrow") == :set(:terns, :borrow)
  expect typed("tutor wrens nell") == :tutor(:wrens, :nell)
  expect typed("tutor wrens none") == :tutor(:wrens, none)
  expect typed("slates") == :slates(Child.all)
  expect typed(" , ") is none
}

test "short words, capitals, commas and repeats" {
  expect typed("QUIZ o,Ada, p  bor") == :quiz([:ada, :milo, :nell, :otto], :borrow)
  expect typed("TE w, e add") == :teach([:ada, :ben, :cora, :davy, :elsie], :add)
  expect typed("n") == :next
  expect typed("SA") == :save
  expect typed("SA, a") == :save_anyway
}

test "'none' can be cut short, though its initial is Nell's" {
  expect typed("tutor wrens no") == :tutor(:wrens, none)
  expect typed("tutor wrens n") == :tutor(:wrens, :nell)
}

test "a no-break or zero-width space is a space like any other" {
  space = each("\u{a0}", "\u{200b}", "\u{3000}")
  expect typed(" {space}") is none
  expect typed("teach{space}ada add{space}") == :teach([:ada], :add)
}

test "every name can be typed" {
  for flaw in Flaw.all { expect flaw_names.look_up(flaw.word()) == flaw }
  for skill in Skill.all { expect skill_names.look_up(skill.name) == skill }
  for verb in Verb.all { expect verb_names.look_up(verb.name) == verb }
  for child in Child.all { expect read_who([child.name[..1]], Seating()) == [child] }
}

// Every word that the game knows, in each place where it can stand.
fn full_orders() -> List<Text> {
  var lines: List<Text> = [
    "room", "register", "log", "almanac", "help", "next", "save", "save anyway", "quit",
    "tutor wrens none",
  ]
  for who in children + groups {
    lines += ["teach {who} add", "quiz {who} add", "correct {who} twins"]
    lines += ["group wrens {who}", "slates {who}", "log {who}"]
  }

  for group in groups {
    lines += ["group {group} ada", "set {group} add", "tutor {group} otto"]
  }

  for skill in Skill.all {
    for start in ["teach ada", "quiz ada", "set wrens", "book"] {
      lines.push("{start} {skill.name}")
    }
  }

  lines
    + children.map(child => "tutor wrens {child}")
    + Flaw.all.map(flaw => "correct ada {flaw.word()}")
}

test "any word that's cut to two letters or more means the same, or the game asks which it is" {
  for line in full_orders() {
    for word in line.words() {
      for size in 2..word.size {
        order = typed(line.replace(word, word[..size])) catch misread {
          expect misread.message.contains(" could be ") and misread.message.contains(word)
          continue
        }

        expect order == typed(line)
      }
    }
  }
}

type Reading = understood(Order?) | refused(Text)

fn reading(line: Str) -> Reading {
  order = typed(line) catch misread { return :refused(misread.message) }
  :understood(order)
}

// What may stand between the verb and its ending, rightly or wrongly.
fn each_middle() -> Str { each("", "ada", "t", "p s", "zed") }

fn spellings(name: Str) -> List<Text> { [name, name.upper_ascii().replace(" ", " ,\u{a0}") + ", "] }

test "an order that ends with a skill's title is read just as with its name" {
  start = "{each("teach", "quiz", "set", "b")} {each_middle()}"
  for skill in Skill.all {
    for title in spellings(skill.title) {
      expect reading("{start} {title}") == reading("{start} {skill.name}")
    }
  }
}

test "a correction is read just the same with a space for the mistake's hyphen" {
  start = "correct {each_middle()}"
  for flaw in Flaw.all {
    for spaced in spellings(flaw.word().replace("-", " ")) {
      expect reading("{start} {spaced}") == reading("{start} {flaw.word()}")
    }
  }
}

test "the longer forms count only in full, and at the end of an order that takes them" {
  (line, kind, word) = each(
    ("teach ada counti", "skill", "counti"),
    ("teach ada taking", "skill", "taking"),
    ("teach ada taking aw", "child or group", "taking"),
    ("teach ada tim tables", "child or group", "tim"),
    ("teach ada add fractions", "child or group", "add"),
    ("teach counting ada", "child or group", "counting"),
    ("teach ada lost carry", "child or group", "lost"),
    ("correct ada gives u", "child or group", "gives"),
    ("correct ada counting", "mistake", "counting"),
    ("log taking away", "child or group", "taking"),
    ("set quails sums", "skill", "sums"),
  )
  expect complaint(line).starts_with("There's no {kind} called '{word}'.")
}

test "no longer form begins with a word that could call a child or a group" {
  forms =
    Skill.all.map(skill => "{skill.title}") + Flaw.all.map(flaw => flaw.word().replace("-", " "))
  for form in forms {
    expect not (children + groups).any(name => name.starts_with(form.cut(' ').0))
  }
}

test "the titles take no initial from a skill's name" {
  expect typed("set quails t") == :set(:quails, :times)
  expect typed("set quails s") == :set(:quails, :subtract)
  expect typed("set quails a") == :set(:quails, :add)
}

// A line that isn't understood says why.
test complaint {
  "q"                   => "'q' could be quiz or quit."
  "s"                   => "'s' could be set or slates or save."
  "teach ada c"         => "'c' could be count or carry."
  "correct ada t"       => "'t' could be twins or ten-fingers or teen-flip or tail-off."
  "cane otto"           => "There's no order called 'cane'. Try 'help'."
  "correct ada sloth"   => "There's no mistake called 'sloth'. Try 'book SKILL'."
  "set zed add"         => "There's no group called 'zed'. Try 'room'."
  "tutor wrens robins"  => "There's no child called 'robins'. Try 'room'."
  "teach ada taking aw" => "There's no child or group called 'taking'. Try 'room'."
  "teach zed add"       => "There's no child or group called 'zed'. Try 'room'."
  "teach ada latin"     => "There's no skill called 'latin'. Try 'book'."
  "teach ada"           => "Write it like this: teach WHO SKILL"
  "room now"            => "Write it like this: room"
  "next week"           => "Write it like this: next"
}

test "only 'anyway' can follow 'save'" {
  rest = each("now", "anyways", "any way", "anyway please", "anyway anyway")
  expect complaint("save {rest}") == "Write it like this: save [anyway]"
}
