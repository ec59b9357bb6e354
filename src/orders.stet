// Reads a line that the player typed. Case and commas don't matter, and names can be cut short.
import ./roster { Child }
import ./seating { Group, Seating }
import ./skills { Flaw, Skill }
import ./vocabulary { Misread, Term, Vocabulary }

pub table Verb | operands: Str | purpose: Str {
  teach        | "WHO SKILL"   | "give a lesson; the fewer, the faster"
  quiz         | "WHO SKILL"   | "find out where they stand, for the register"
  correct      | "WHO MISTAKE" | "cure a mistake at once, if you name the right one"
  group        | "GROUP WHO"   | "move children into a group"
  set          | "GROUP SKILL" | "set a group's exercise"
  tutor        | "GROUP CHILD" | "put an older child in charge, or 'none'"
  room         | ""            | "the groups, and who is away"
  slates       | "[WHO]"       | "the working of each child's last exercise"
  register     | ""            | "what your quizzes have shown"
  log          | "[WHO]"       | "what you've seen so far, of everyone or of each child"
  book         | "[SKILL]"     | "the skills, or the usual mistakes in one"
  almanac      | ""            | "who will be kept home, and when"
  help         | ""            | "this list"
  next         | ""            | "let the afternoon run, and end the day"
  save         | "[anyway]"    | "keep the year, to take up again with --resume"
  quit         | ""            | "leave the valley, without saving"
}

pub fn Verb.usage(self) -> Text { "{@name} {@operands}".trim() }

pub type Order =
  | teach(List<Child>, Skill)
  | quiz(List<Child>, Skill)
  | correct(List<Child>, Flaw)
  | group(Group, List<Child>)
  | set(Group, Skill)
  | tutor(Group, Child?)
  | room
  | slates(List<Child>)
  | register
  | log(List<Child>?)
  | book(Skill?)
  | almanac
  | help
  | next
  | save
  | save_anyway
  | quit

const verb_names: Vocabulary<Verb> = Vocabulary {
  kind: "order",
  listed_by: "help",
  terms: Verb.all.map(verb => Term { meaning: verb, name: verb.name }),
}

const skill_names: Vocabulary<Skill> = Vocabulary {
  kind: "skill",
  listed_by: "book",
  terms: Skill.all.map(skill => Term {
    meaning: skill,
    name: skill.name,
    longer_form: skill.title,
  }),
}

const flaw_names: Vocabulary<Flaw> = Vocabulary {
  kind: "mistake",
  listed_by: "book SKILL",
  terms: Flaw.all.map(flaw => Term {
    meaning: flaw,
    name: flaw.word(),
    longer_form: flaw.word().replace("-", " "),
  }),
}

const child_names: Vocabulary<Child> = Vocabulary {
  kind: "child",
  listed_by: "room",
  terms: Child.all.map(child => Term { meaning: child, name: child.name }),
}

const group_names: Vocabulary<Group> = Vocabulary {
  kind: "group",
  listed_by: "room",
  terms: Group.all.map(group => Term { meaning: group, name: group.name }),
}

type Who = child(Child) | group(Group)

const who_names: Vocabulary<Who> = Vocabulary {
  kind: "child or group",
  listed_by: "room",
  terms: Child.all.map(child => Term { meaning: Who.child(child), name: child.name })
    + Group.all.map(group => Term { meaning: Who.group(group), name: group.name }),
}

// "none" needs two letters, since its initial is Nell's.
fn read_tutor(word: Str) -> Child? {
  if word.size > 1 and "none".starts_with(word) { none } else { child_names.look_up(word) }
}

// Any mix of children and groups. Each child comes out once, youngest first.
fn read_who(words: [Str], seating: Seating) -> List<Child> {
  called = words.map(word => who_names.look_up(word))
  Child.all.filter(
    child => called.has(:child(child)) or called.has(:group(seating.group_of(child)))
  )
}

// `words` are those that follow the verb.
fn read_order(verb: Verb, words: [Str], seating: Seating) -> Order {
  match (verb, words) {
    (:teach, _) if skill_names.split_ending(words) is some((who, skill)) and not who.is_empty() =>
      :teach(read_who(who, seating), skill_names.look_up(skill))
    (:quiz, _) if skill_names.split_ending(words) is some((who, skill)) and not who.is_empty() =>
      :quiz(read_who(who, seating), skill_names.look_up(skill))
    (:correct, _) if flaw_names.split_ending(words) is some((who, flaw)) and not who.is_empty() =>
      :correct(read_who(who, seating), flaw_names.look_up(flaw))
    (:group, [group, _, ..]) => :group(group_names.look_up(group), read_who(words[1..], seating))
    (:set, _) if skill_names.split_ending(words) is some(([group], skill)) =>
      :set(group_names.look_up(group), skill_names.look_up(skill))
    (:tutor, [group, tutor]) => :tutor(group_names.look_up(group), read_tutor(tutor))
    (:room, []) => :room
    (:slates, []) => :slates(Child.all)
    (:slates, who) => :slates(read_who(who, seating))
    (:register, []) => :register
    (:log, []) => :log(none)
    (:log, who) => :log(read_who(who, seating))
    (:book, []) => :book(none)
    (:book, _) if skill_names.split_ending(words) is some(([], skill)) =>
      :book(skill_names.look_up(skill))
    (:almanac, []) => :almanac
    (:help, _) => :help
    (:next, []) => :next
    (:save, []) => :save
    (:save, [word]) if "anyway".starts_with(word) => :save_anyway
    (:quit, []) => :quit
    else => fail Misread { message: "Write it like this: {verb.usage()}" }
  }
}

// Words are parted by commas and by any blank character, such as a pasted no-break space.
fn with_plain_spaces(line: Str) -> Text {
  var spaced = ""
  for character in line.chars {
    spaced.push_char(if character == ',' or "{character}".is_blank() { ' ' } else { character })
  }

  spaced
}

// Returns none for a blank line.
pub fn parse(line: Str, seating: Seating) -> Order? {
  tidied = with_plain_spaces(line.lower_ascii())
  words = tidied.words().list()
  verb = verb_names.look_up(try words.first())
  read_order(verb, words[1..], seating)
}
