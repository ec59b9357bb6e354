// Reads a line that the player typed. Case and commas don't matter, and names can be cut short.
import ./roster { Child }
import ./seating { Group, Seating }
import ./skills { Flaw, Skill }

pub table Verb | operands: Str | purpose: Str {
  teach        | "WHO SKILL"   | "give a lesson; the fewer, the faster"
  quiz         | "WHO SKILL"   | "find out where they stand, for the register"
  correct      | "WHO MISTAKE" | "cure a mistake at once, if you name the right one"
  group        | "GROUP WHO"   | "move children into a group"
  set          | "GROUP SKILL" | "set a group's exercise"
  tutor        | "GROUP CHILD" | "put an older child in charge, or 'none'"
  room         | ""            | "the groups, and who is away"
  slates       | "[WHO]"       | "the working of each child's last exercise"
  register     | ""            | "what your quizzes have shown"
  log          | "[WHO]"       | "what you've seen so far, of everyone or of each child"
  book         | "[SKILL]"     | "the skills, or the usual mistakes in one"
  almanac      | ""            | "who will be kept home, and when"
  help         | ""            | "this list"
  next         | ""            | "let the afternoon run, and end the day"
  save         | "[anyway]"    | "keep the year, to take up again with --resume"
  quit         | ""            | "leave the valley, without saving"
}

pub fn Verb.usage(self) -> Text { "{@name} {@operands}".trim() }

pub type Order =
  | teach(List<Child>, Skill)
  | quiz(List<Child>, Skill)
  | correct(List<Child>, Flaw)
  | group(Group, List<Child>)
  | set(Group, Skill)
  | tutor(Group, Child?)
  | room
  | slates(List<Child>)
  | register
  | log(List<Child>?)
  | book(Skill?)
  | almanac
  | help
  | next
  | save
  | save_anyway
  | quit

pub data Misread { message: Text }

// Returns the position of the only name that begins with the word.
fn look_up(word: Str, names: [Text], kind: Str, hint: Str) -> Int {
  matches = names.filter(name => name.starts_with(word))
  if matches.size > 1 {
    fail Misread { message: "'{word}' could be {matches.join(" or ")}." }
  }

  names.find_where(name => name.starts_with(word))
    else fail Misread { message: "There's no {kind} called '{word}'. Try '{hint}'." }
}

fn read_verb(word: Str) -> Verb {
  Verb.all[look_up(word, Verb.all.map(verb => "{verb.name}"), "order", "help")]
}

fn read_skill(word: Str) -> Skill {
  Skill.all[look_up(word, Skill.all.map(skill => "{skill.name}"), "skill", "book")]
}

fn read_flaw(word: Str) -> Flaw {
  Flaw.all[look_up(word, Flaw.all.map(flaw => flaw.word()), "mistake", "book SKILL")]
}

const child_names: List<Text> = Child.all.map(child => "{child.name}")
const group_names: List<Text> = Group.all.map(group => "{group.name}")

fn read_child(word: Str) -> Child { Child.all[look_up(word, child_names, "child", "room")] }
fn read_group(word: Str) -> Group { Group.all[look_up(word, group_names, "group", "room")] }

// "none" needs two letters, since its initial is Nell's.
fn read_tutor(word: Str) -> Child? {
  if word.size > 1 and "none".starts_with(word) { none } else { read_child(word) }
}

// Any mix of children and groups. Each child comes out once, youngest first.
fn read_who(words: [Str], seating: Seating) -> List<Child> {
  names = child_names + group_names
  var called = List<Text>()
  for word in words {
    called.push(names[look_up(word, names, "child or group", "room")])
  }

  Child.all.filter(child => called.has(child.name) or called.has(seating.group_of(child).name))
}

// Words are parted by commas and by any blank character, such as a pasted no-break space.
fn with_plain_spaces(line: Str) -> Text {
  var spaced = ""
  for character in line.chars {
    spaced.push_char(if character == ',' or "{character}".is_blank() { ' ' } else { character })
  }

  spaced
}

// Another way to type a name. It counts only in full, and at the end of an order.
data LongerForm { phrase: Text, name: Text }

const skill_forms: List<LongerForm> =
  Skill.all.map(skill => LongerForm { phrase: skill.title, name: skill.name })

const flaw_forms: List<LongerForm> =
  Flaw.all.map(flaw => LongerForm { phrase: flaw.word().replace("-", " "), name: flaw.word() })

fn shorten_ending(edit words: List<Str>, forms: [LongerForm]) {
  from forms

  for form in forms {
    ending = form.phrase.words().list()
    if words[1..].last_items(ending.size) == ending {
      words.truncate(words.size - ending.size)
      words.push(form.name)
      return
    }
  }
}

// Returns none for a blank line.
pub fn parse(line: Str, seating: Seating) -> Order? {
  tidied = with_plain_spaces(line.lower_ascii())
  var words = tidied.words().list()
  verb = read_verb(try words.first())
  if verb is :teach | :quiz | :set | :book { shorten_ending(edit words, skill_forms) }
  if verb is :correct { shorten_ending(edit words, flaw_forms) }
  last = words.size - 1
  match (verb, last) {
    (:teach, 2..) => :teach(read_who(words[1..last], seating), read_skill(words[last]))
    (:quiz, 2..) => :quiz(read_who(words[1..last], seating), read_skill(words[last]))
    (:correct, 2..) => :correct(read_who(words[1..last], seating), read_flaw(words[last]))
    (:group, 2..) => :group(read_group(words[1]), read_who(words[2..], seating))
    (:set, 2) => :set(read_group(words[1]), read_skill(words[2]))
    (:tutor, 2) => :tutor(read_group(words[1]), read_tutor(words[2]))
    (:room, 0) => :room
    (:slates, 0) => :slates(Child.all)
    (:slates, _) => :slates(read_who(words[1..], seating))
    (:register, 0) => :register
    (:log, 0) => :log(none)
    (:log, _) => :log(read_who(words[1..], seating))
    (:book, 0) => :book(none)
    (:book, 1) => :book(read_skill(words[1]))
    (:almanac, 0) => :almanac
    (:help, _) => :help
    (:next, 0) => :next
    (:save, 0) => :save
    (:save, 1) if "anyway".starts_with(words[1]) => :save_anyway
    (:quit, 0) => :quit
    else => fail Misread { message: "Write it like this: {verb.usage()}" }
  }
}
