// One line that says what a giraffe is doing, and what the scout could do about it.
import ./day { Day }
import ./giraffe { Activity, Giraffe }

pub fn describe(today: Day) -> Text {
  if today.herd.companion is some(second) {
    describe_pair(today, second)
  } else {
    describe_one(today)
  }
}

// Whether that line is news of an ambush or a stampede.
pub fn is_triumph(today: Day) -> Bool {
  today.herd.is_stampeding() or subject(today).activity is :reeling(true, _)
}

// A bite comes before a walk, and a sniff before all else, since that's when to spring an ambush.
table urgency(activity: Activity) -> Int {
  :sniffing(_, _)       => 6
  :reeling(true, _)     => 5
  :feeding(_, _)        => 4
  :reeling(false, _)    => 3
  :approaching(_)       => 2
  :away(_)              => 1
  :waiting or :finished => 0
}

// Of two that are doing the same, it's the one with more ants on it, or else the leader.
fn subject(today: Day) -> Giraffe {
  today.herd.giraffes()
      .max_by(animal => (urgency(animal.activity), today.colony.riders(animal.role)))
    else panic("a herd has a leader")
}

fn describe_one(today: Day) -> Text {
  animal = today.herd.leader
  stings = today.colony.census().on_giraffe
  match animal.activity {
    :away(_) if animal.ambushes > 0 => "It has bolted! Get ready for its return at the ?."
    :away(_) =>
      "Here comes {animal.visitor.title}. Lay a trail past a thorn, to the fork below the ?."
    :approaching(_) => "It's going for the !. If your ants are far off, get ahead of it at the ?."
    :sniffing(tip, _) if today.colony.count_at(tip) >= animal.visitor.to_flinch =>
      "It's about to bite a guarded branch."
    :sniffing(_, _) => "It's about to bite. If you have ants at the fork, lead them up now!"
    :feeding(_, _) if stings >= animal.visitor.to_flinch =>
      "Too sore to chew! {stings} of the {animal.visitor.to_bolt} stings that would drive it off."
    :feeding(_, _) if stings > 0 => "It chews on through {stings.with_noun("sting", "stings")}."
    :feeding(_, _) => "Munch, munch. Ants that are still in their thorns won't get there in time."
    :reeling(true, _) => "AMBUSH! {stings} ants swarm up its nose!"
    :reeling(false, _) => "The guards sting, and it flinches. It will remember that branch."
    :waiting => "It's waiting for a branch."
    :finished => "It has eaten all that it can reach."
  }
}

fn name_of(animal: Giraffe) -> Text { "{animal.visitor.noun} ({animal.role.letter})" }

// These lines are shorter, to leave room for a name.
fn describe_pair(today: Day, companion: Giraffe) -> Text {
  if today.herd.is_stampeding() {
    return "STAMPEDE! Both have bolted, and they'll come back together."
  }

  animal = subject(today)
  name = name_of(animal)
  stings = today.colony.riders(animal.role)
  match animal.activity {
    :away(_) if animal.has_bolted() => "The {name} has bolted! Get ready for its return."
    :away(_) => "Here come the {name} and the {name_of(companion)}. Lead ants below a ?."
    :approaching(_) => "The {name} is going for its !. If ants are far off, get ahead at its ?."
    :sniffing(tip, _) if today.colony.count_at(tip) >= animal.visitor.to_flinch =>
      "The {name} is about to bite a guarded branch."
    :sniffing(_, _) => "The {name} is about to bite. Ants at the fork? Lead them up now!"
    :feeding(_, _) if stings >= animal.visitor.to_flinch =>
      "The {name} is too sore to chew! {stings} of {animal.visitor.to_bolt} stings to drive it off."
    :feeding(_, _) if stings > 0 =>
      "The {name} chews on through {stings.with_noun("sting", "stings")}."
    :feeding(_, _) => "The {name} munches. Ants still in their thorns won't be in time."
    :reeling(true, _) => "AMBUSH! {stings} ants swarm up the nose of the {name}!"
    :reeling(false, _) => "The guards sting, and the {name} flinches. Both will remember."
    :waiting => "The {name} is waiting for a branch."
    :finished => "The {name} has eaten all that it can reach."
  }
}
