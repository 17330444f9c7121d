// One line that says what the giraffe is doing, and what the scout could do about it.
import ./day { Day }

pub fn describe(today: Day) -> Text {
  animal = today.herd.leader
  stings = today.colony.census().on_giraffe
  match animal.activity {
    :away(_) if animal.ambushes > 0 => "It has bolted! Get ready for its return at the ?."
    :away(_) =>
      "Here comes {animal.visitor.title}. Lay a trail past a thorn, to the fork below the ?."
    :approaching(_) => "It's going for the !. If your ants are far off, get ahead of it at the ?."
    :sniffing(tip, _) if today.colony.count_at(tip) >= animal.visitor.to_flinch =>
      "It's about to bite a guarded branch."
    :sniffing(_, _) => "It's about to bite. If you have ants at the fork, lead them up now!"
    :feeding(_, _) if stings >= animal.visitor.to_flinch =>
      "Too sore to chew! {stings} of the {animal.visitor.to_bolt} stings that would drive it off."
    :feeding(_, _) if stings > 0 => "It chews on through {stings.with_noun("sting", "stings")}."
    :feeding(_, _) => "Munch, munch. Ants that are still in their thorns won't get there in time."
    :reeling(true, _) => "AMBUSH! {stings} ants swarm up its nose!"
    :reeling(false, _) => "The guards sting, and it flinches. It will remember that branch."
    :waiting => "It's waiting for a branch."
    :finished => "It has eaten all that it can reach."
  }
}
