// The words on the screen about a giraffe: what it's doing, and what the scout could do about it.
import ./colony { Colony }
import ./day { Day }
import ./giraffe { Activity, Giraffe, Visitor }

// What there is to say about one giraffe.
type News =
  | arriving
  | approaching
  | sniffing_guarded
  | sniffing_unguarded
  | munching
  | stung
  | too_sore
  | flinching
  | ambushed
  | bolted
  | waiting
  | finished

// One line of advice.
pub fn describe(today: Day) -> Text {
  if today.herd.is_stampeding() {
    return "STAMPEDE! Both have bolted, and they'll come back together."
  }

  animal = subject(today)
  stings = today.colony.riders(animal.role)
  news = news_of(animal, stings, today.colony)
  if today.herd.companion is some(companion) {
    words_for_pair(news, animal, stings, companion)
  } else {
    words_for_one(news, animal.visitor, stings)
  }
}

// Whether that line is news of an ambush or a stampede.
pub fn is_triumph(today: Day) -> Bool {
  today.herd.is_stampeding() or subject(today).activity is :ambushed(_)
}

pub fn ants_needed(visitor: Visitor) -> Text {
  "guard {visitor.to_flinch}, ambush {visitor.to_bolt} ants"
}

// A bite comes before a walk, and a sniff before all else, since that's when to spring an ambush.
table urgency(activity: Activity) -> Int {
  :sniffing(_, _)       => 6
  :ambushed(_)          => 5
  :feeding(_, _)        => 4
  :flinching(_)         => 3
  :approaching(_)       => 2
  :away(_)              => 1
  :waiting or :finished => 0
}

// Of two that are doing the same, it's the one with more ants on it, or else the leader.
fn subject(today: Day) -> Giraffe {
  today.herd.giraffes()
      .max_by(animal => (urgency(animal.activity), today.colony.riders(animal.role)))
    else panic("a herd has a leader")
}

fn news_of(animal: Giraffe, stings: Int, ants: Colony) -> News {
  match animal.activity {
    :away(_) if animal.has_bolted() => :bolted
    :away(_) => :arriving
    :approaching(_) => :approaching
    :sniffing(tip, _) if ants.count_at(tip) >= animal.visitor.to_flinch => :sniffing_guarded
    :sniffing(_, _) => :sniffing_unguarded
    :feeding(_, _) if stings >= animal.visitor.to_flinch => :too_sore
    :feeding(_, _) if stings > 0 => :stung
    :feeding(_, _) => :munching
    :flinching(_) => :flinching
    :ambushed(_) => :ambushed
    :waiting => :waiting
    :finished => :finished
  }
}

fn words_for_one(news: News, visitor: Visitor, stings: Int) -> Text {
  match news {
    :arriving => "Here comes {visitor.title}. Lay a trail past a thorn, to the fork below the ?."
    :approaching => "It's going for the !. If your ants are far off, get ahead of it at the ?."
    :sniffing_guarded => "It's about to bite a guarded branch."
    :sniffing_unguarded => "It's about to bite. If you have ants at the fork, lead them up now!"
    :munching => "Munch, munch. Ants that are still in their thorns won't get there in time."
    :stung => "It chews on through {stings.with_noun("sting", "stings")}."
    :too_sore =>
      "Too sore to chew! {stings} of the {visitor.to_bolt} stings that would drive it off."
    :flinching => "The guards sting, and it flinches. It will remember that branch."
    :ambushed => "AMBUSH! {stings} ants swarm up its nose!"
    :bolted => "It has bolted! Get ready for its return at the ?."
    :waiting => "It's waiting for a branch."
    :finished => "It has eaten all that it can reach."
  }
}

// These lines are shorter, to leave room for a name.
fn words_for_pair(news: News, animal: Giraffe, stings: Int, companion: Giraffe) -> Text {
  name = name_of(animal)
  match news {
    :arriving => "Here come the {name} and the {name_of(companion)}. Lead ants below a ?."
    :approaching => "The {name} is going for its !. If ants are far off, get ahead at its ?."
    :sniffing_guarded => "The {name} is about to bite a guarded branch."
    :sniffing_unguarded => "The {name} is about to bite. Ants at the fork? Lead them up now!"
    :munching => "The {name} munches. Ants still in their thorns won't be in time."
    :stung => "The {name} chews on through {stings.with_noun("sting", "stings")}."
    :too_sore =>
      "The {name} is too sore to chew! {stings} of {animal.visitor.to_bolt} stings to drive it off."
    :flinching => "The guards sting, and the {name} flinches. Both will remember."
    :ambushed => "AMBUSH! {stings} ants swarm up the nose of the {name}!"
    :bolted => "The {name} has bolted! Get ready for its return."
    :waiting => "The {name} is waiting for a branch."
    :finished => "The {name} has eaten all that it can reach."
  }
}

fn name_of(animal: Giraffe) -> Text { "{animal.visitor.noun} ({animal.role.letter})" }
