// What one child believes, and every way in which that can change.
import bytes { Bytes }
import ./skills { Flaw, Skill }

pub const mastery = 100

// A sound method gets no firmer than this while one of its foundations is missing.
const unfounded_limit = 50

pub type Firmness = Int where 0 <= it <= mastery
pub type Method = unknown | sound | flawed(Flaw)

// A wrong method can be held as firmly as a right one.
pub data Belief { method: Method = :unknown, firmness: Firmness = 0 }

fn Belief.is_mastery(self) -> Bool { @method == :sound and @firmness == mastery }

pub spec fn Belief.is_within(self, other: Belief) -> Bool {
  @method == other.method and @firmness <= other.firmness
}

pub type Mind { beliefs: [Belief; 10] }
  // A child can't master a skill without its foundations.
  claim every skill in Skill.all, foundation in skill.foundations {
    if @beliefs[Int(skill)].is_mastery() { @beliefs[Int(foundation)].is_mastery() }
  }
  // Nor get more than part of the way there.
  claim every skill in Skill.all, foundation in skill.foundations {
    if not @beliefs[Int(foundation)].is_mastery() {
      @beliefs[Int(skill)].method != :sound or @beliefs[Int(skill)].firmness <= unfounded_limit
    }
  }
  // A mastered skill is never lost.
  claim every method { keeps_mastery(old self, self) }

pub Mind is Bytes
claim every mind: Mind { bytes.try_decode<Mind>(bytes.encode(mind)) == mind }

pub spec fn keeps_mastery(before: Mind, after: Mind) -> Bool {
  every skill: Skill {
    if before.has_mastered(skill) { after.has_mastered(skill) }
  }
}

pub spec fn changes_only(skill: Skill, before: Mind, after: Mind) -> Bool {
  every other: Skill {
    other == skill or after.belief(other) == before.belief(other)
  }
}

pub fn Mind.new() -> Mind { Mind { beliefs: [Belief {}; 10] } }

pub fn Mind.belief(self, skill: Skill) -> Belief { @beliefs[Int(skill)] }

pub fn Mind.has_mastered(self, skill: Skill) -> Bool { @belief(skill).is_mastery() }

pub fn Mind.is_ready_for(self, skill: Skill) -> Bool {
  skill.foundations.all(foundation => @has_mastered(foundation))
}

pub fn Mind.holds(self, flaw: Flaw) -> Bool { @belief(flaw.skill).method == :flawed(flaw) }

pub fn Mind.flaws(self) -> List<Flaw> {
  claim every flaw: Flaw { result.has(flaw) == @holds(flaw) }

  Flaw.all.filter(flaw => @holds(flaw))
}

// Every change to a mind goes through here. Mastery is for good, and needs its foundations.
fn Mind.believe(edit self, skill: Skill, method: Method, firmness: Size) {
  if @has_mastered(skill) { return }
  limit = if method == :sound and not @is_ready_for(skill) { unfounded_limit } else { mastery }
  @beliefs[Int(skill)] = Belief { method, firmness: min(firmness, limit) }
}

// A child who shares the way that's shown is no less sure of it, and surer if there's room to be.
// Any other takes it up, or is less sure of their own, unless they've mastered the skill.
pub spec fn is_drawn_toward(shown: Belief, skill: Skill, before: Mind, after: Mind) -> Bool {
  (own, learned) = (before.belief(skill), after.belief(skill))
  if shown.method == :unknown or before.has_mastered(skill) {
    learned == own
  } else if own.method == shown.method {
    if own.firmness < shown.firmness { is_driven_in(skill, before, after) } else { learned == own }
  } else {
    learned.method == shown.method or (learned.is_within(own) and learned != own)
  }
}

// Somebody shows the child their own way. A different way that the child already has must be worn
// down first, and a wrong way, being the easier one, is quick to catch and slow to shift. Nobody
// can make a child surer than they are themselves.
fn Mind.watch(edit self, skill: Skill, shown: Belief, effort: Firmness) {
  own = @belief(skill)
  wear = if own.method is :flawed(_) { effort / 3 } else { effort * 2 }
  if own.method == shown.method {
    @believe(skill, own.method, max(own.firmness, min(own.firmness + effort, shown.firmness)))
  } else if own.firmness > wear {
    @believe(skill, own.method, own.firmness - wear)
  } else {
    @believe(skill, shown.method, min(effort, shown.firmness))
  }
}

// The child is drawn toward the right method, or else has a wrong one that they didn't come with.
pub spec fn is_taught(skill: Skill, before: Mind, after: Mind) -> Bool {
  method = after.belief(skill).method
  is_drawn_toward(Belief { method: :sound, firmness: mastery }, skill, before, after)
    or (method is :flawed(_) and method != before.belief(skill).method)
}

pub fn Mind.learn_from_teacher(edit self, skill: Skill, effort: Firmness) {
  claim changes_only(skill, old self, self)
  claim every flaw: Flaw {
    if @holds(flaw) { (old self).holds(flaw) }
  }

  @watch(skill, Belief { method: :sound, firmness: mastery }, effort)
}

// Whatever is new in `after` is something that the tutor believes.
pub spec fn is_passed_on(before: Mind, after: Mind, tutor: Mind) -> Bool {
  (every flaw: Flaw {
    if after.holds(flaw) { before.holds(flaw) or tutor.holds(flaw) }
  })
    and every skill: Skill {
      (after.belief(skill).method == before.belief(skill).method
          or after.belief(skill).method == tutor.belief(skill).method)
        and if after.has_mastered(skill) { before.has_mastered(skill) or tutor.has_mastered(skill) }
    }
}

// The child keeps their own way and is no surer of it, or has the tutor's and is no surer of that
// than the tutor is. No other skill changes.
pub spec fn is_limited_by_tutor(skill: Skill, before: Mind, after: Mind, tutor: Mind) -> Bool {
  learned = after.belief(skill)
  changes_only(skill, before, after)
    and (learned.is_within(before.belief(skill)) or learned.is_within(tutor.belief(skill)))
}

pub fn Mind.learn_from_tutor(edit self, tutor: Mind, skill: Skill, effort: Firmness) {
  claim is_passed_on(old self, self, tutor)
  claim is_limited_by_tutor(skill, old self, self, tutor)

  // A beginner does take up the tutor's way, right or wrong.
  claim if (old self).belief(skill) == Belief {} {
    @belief(skill).method == tutor.belief(skill).method
  }

  // A tutor who doesn't know the skill wastes the afternoon.
  claim if tutor.belief(skill).method == :unknown { self == old self }

  shown = tutor.belief(skill)
  if shown.method != :unknown { @watch(skill, shown, effort) }
}

// The child keeps their method, and is surer of it unless they have none or it can get no firmer.
pub spec fn is_driven_in(skill: Skill, before: Mind, after: Mind) -> Bool {
  own = before.belief(skill)
  can_grow = match own.method {
    :unknown => false
    :sound => own.firmness < if before.is_ready_for(skill) { mastery } else { unfounded_limit }
    :flawed(_) => own.firmness < mastery
  }

  changes_only(skill, before, after)
    and own.is_within(after.belief(skill))
    and (after.belief(skill).firmness > own.firmness) == can_grow
}

// Practice drives in whichever method the child has.
pub fn Mind.practice(edit self, skill: Skill, effort: Firmness) {
  claim changes_only(skill, old self, self)
  claim @belief(skill).method == (old self).belief(skill).method
  claim if effort > 0 { is_driven_in(skill, old self, self) }

  own = @belief(skill)
  if own.method != :unknown { @believe(skill, own.method, own.firmness + effort) }
}

// The child makes up a rule, unless they have a wrong one already or have mastered the right one.
pub fn Mind.misunderstand(edit self, flaw: Flaw) {
  own = @belief(flaw.skill)
  if own.method is not :flawed(_) { @believe(flaw.skill, :flawed(flaw), own.firmness) }
}

// A child who held the mistake has the right method in its place. Any other is just as they were.
pub spec fn is_corrected(flaw: Flaw, before: Mind, after: Mind) -> Bool {
  if before.holds(flaw) {
    after.belief(flaw.skill).method == :sound and changes_only(flaw.skill, before, after)
  } else {
    after == before
  }
}

// Naming a child's very mistake cures it at once, and half of the practice carries over.
pub fn Mind.correct(edit self, flaw: Flaw, effort: Firmness) {
  claim is_corrected(flaw, old self, self)

  if @holds(flaw) {
    @believe(flaw.skill, :sound, @belief(flaw.skill).firmness / 2 + effort)
  }
}
