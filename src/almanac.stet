// The school year, and who is kept at home when. It's all known from the first day.
import bytes { Bytes }
import random { Rng }
import ./roster { Child, Farm }

pub const last_day = 20
pub type Day = Int where 1 <= it <= last_day

pub table month(day: Day) -> Str {
  1..=3   => "September"
  4..=6   => "October"
  7..=9   => "November"
  10..=11 => "December"
  12..=14 => "January"
  15..=16 => "February"
  17..=18 => "March"
  else    => "April"
}

pub table Season | title: Str           | first: Day | last: Day | farm_count: Size | youngest: Int {
  barley         | "the barley harvest" | 2          | 3         | 2                | 8
  apples         | "the apple picking"  | 4          | 6         | 1                | 6
  potatoes       | "the potato lifting" | 6          | 8         | 3                | 8
  snow           | "the deep snow"      | 13         | 13        | 2                | 6
  lambing        | "the lambing"        | 17         | 18        | 2                | 10
}

pub data Absence { season: Season, farms: List<Farm> }

pub fn Absence.covers(self, day: Day) -> Bool { @season.first <= day <= @season.last }

fn Absence.takes(self, child: Child) -> Bool {
  @farms.has(child.farm) and child.age >= @season.youngest
}

pub fn Absence.children(self) -> List<Child> { Child.all.filter(child => @takes(child)) }

pub type Almanac { pub readonly absences: List<Absence> }

pub Almanac is Bytes
claim every almanac: Almanac { bytes.try_decode<Almanac>(bytes.encode(almanac)) == almanac }

// The farms take their turns in a shuffled ring, so that none has all the bad luck.
pub fn Almanac.new(edit rng: Rng) -> Almanac {
  var ring = rng.sample(Farm.all, Farm.all.size), absences = List<Absence>()
  for season in Season.all {
    waiting = ring.split_off(season.farm_count)
    absences.push(Absence { season, farms: ring })
    ring = waiting + ring
  }

  Almanac { absences }
}

pub fn Almanac.is_away(self, child: Child, day: Day) -> Bool {
  @absences.any(absence => absence.covers(day) and absence.takes(child))
}

test "a harvest takes a farm's older children, from its first day to its last" {
  almanac = Almanac { absences: [Absence { season: :barley, farms: [:aldous] }] }
  day = each(1..5)
  away = Child.all.filter(child => almanac.is_away(child, day))
  expect away.map(child => child.name).join(" ") == if day is 2 | 3 { "finn kit" } else { "" }
}

test "everyone is there on the first day and the last, and misses at most a third" (seed: u32) {
  var rng = random.new(seed)
  almanac = Almanac(edit rng)
  for child in Child.all {
    expect not almanac.is_away(child, 1) and not almanac.is_away(child, last_day)
    var missed = 0
    for day in 1..=last_day {
      if almanac.is_away(child, day) { missed += 1 }
    }

    expect missed <= last_day / 3
  }
}
