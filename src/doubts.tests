import ./logbook { Event, Sum }
import ./mind { Mind }
import ./sample_minds { master_of, sure_of }
import ./roster { Child }
import ./slate { attempt }

fn sum_by(mind: Mind, tutor: Child? = none) -> Event {
  :sum(Sum { slate: attempt(mind, :add(8, 5)), tutor, has_doodle: false })
}

table event_for(word: Str) -> Event {
  "wrong"         => sum_by(sure_of(:ten_fingers))
  "wrong-tutored" => sum_by(sure_of(:ten_fingers), Child.nell)
  "right"         => sum_by(master_of(:add))
  "right-tutored" => sum_by(master_of(:add), Child.nell)
  "blank"         => sum_by(Mind())
  "followed"      => :lesson(:follows)
  "knew"          => :lesson(:bored)
  "nodded"        => :lesson(:nods)
  "lost"          => :lesson(:lost)
  "frowned"       => :lesson(:objects)
  "mistakes"      => :quiz(:mistaken, attempt(sure_of(:ten_fingers), :add(9, 4)))
  "shaky"         => :quiz(:shaky, none)
  "nearly"        => :quiz(:nearly, none)
  "mastered"      => :quiz(:mastered, none)
  "twins"         => :cured(:twins)
  "circling"      => :cured(:circling)
  "not-theirs"    => :not_theirs(:ten_fingers)
  "missed"        => :missed(:lesson)
  "tutoring"      => :tutoring([:ada])
  "away"          => :away
  else            => panic("there's no such event")
}

// Each word is a day's entry, in adding unless a skill follows a slash.
fn day_of_doubt_in_adding(story: Str) -> Day? {
  var page = List<Entry>()
  for word in story.words() {
    (event, name) = word.cut('/')
    skill = Skill.from_name(name else "add") else panic("there's no such skill")
    page.push(Entry { day: page.size + 1, skill, event: event_for(event) })
  }

  doubt_in(:add, page)?.day
}

test day_of_doubt_in_adding {
  // Only a wrong sum in the skill raises a doubt, and the latest is kept.
  ""                                     => none
  "blank shaky lost frowned wrong/carry" => none
  "wrong right mistakes"                 => 3
  "wrong followed wrong"                 => 3

  // These settle it at once.
  "wrong followed"                       => none
  "wrong knew/fractions"                 => none
  "wrong nearly/carry"                   => none
  "mistakes mastered"                    => none
  "wrong twins/count"                    => none

  // These don't.
  "wrong nodded lost frowned shaky not-theirs" => 1
  "wrong circling/count"                 => 1
  "wrong mastered/count followed/borrow" => 1

  // Two right sums running need help in that skill, after the wrong one.
  "wrong nodded right right"             => none
  "wrong right frowned right"            => none
  "wrong right right-tutored"            => none
  "wrong right right right"              => 1
  "wrong right right nodded"             => 1
  "wrong right right nodded right"       => none
  "nodded wrong right right"             => 2
  "wrong-tutored right right"            => 1
  "wrong missed tutoring nodded/carry right right" => 1

  // Both are home-time sums in that skill, after the wrong one, with no other between them.
  "wrong right-tutored away shaky wrong/count right" => none
  "wrong nodded right right blank"       => none
  "wrong nodded right blank right"       => 1
  "wrong nodded right/carry shaky right" => 1
  "right mistakes nodded right"          => 2
}
