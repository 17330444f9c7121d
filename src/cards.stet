// The words on the cards that are shown while the game stands still.
import ./giraffe { Visitor }
import ./season { Climate, Season }

pub data Card { title: Text, lines: List<Text>, prompt: Text }

const scouting: List<Text> = [
  "You are the scout, @. Arrows run to the next fork, and Space turns your",
  "scent on or off. Backspace or u takes back a turn. A trail past a thorn ●",
  "draws its ants out. They march slowly, and gather where the trail ends.",
]

const one_giraffe: List<Text> = [
  "The giraffe is going for the branch marked !, and fancies ? next.",
  "It likes leaves, and shuns branches where it remembers stings ×.",
  "Leaves like ^ are too high for it.",
]

const two_giraffes: List<Text> = [
  "Two giraffes come each day, A and B. Each is going for its own !, fancies",
  "its own ? next, and shuns the stings × that either got. They never share",
  "a branch: A picks first, and one waits if its only food is taken. Leaves",
  "like ^ are too high for both. An ant stings only the giraffe that it's on,",
  "and an ambush drives off only that one. If the other is still away after",
  "an ambush, that's a STAMPEDE, and both stay away for 13 seconds from then.",
]

const tactics: List<Text> = [
  "GUARD   Ants already on a branch make it flinch and choose again.",
  "        A branch that's still the most tempting gets a second bite.",
  "AMBUSH  Hold them at the fork below. As it sniffs, run the trail",
  "        up to the leaves. Stung in mid-meal, it bolts.",
]

const old_trails: List<Text> = [
  "Old trails linger and split the column. Run back over one with",
  "your scent on to turn it around.",
]

const instructions = scouting + [""] + one_giraffe + [""] + tactics + [""] + old_trails
const either_season = "an ordinary season, or 2 for a dry one"

fn dry_goal() -> Text {
  dry = Climate.dry
  "End day {season.length} with {dry.fewest_to_flower} leaves, and the tree flowers. It never grows past {dry.most_leaves}."
}

pub fn welcome() -> Card {
  goal = "End day {season.length} with {Climate.ordinary.fewest_to_flower} leaves, and the tree will flower."
  Card {
    title: "Ants Against the Giraffe",
    lines: instructions + ["", goal],
    prompt: "begin {either_season}",
  }
}

pub fn briefing() -> Card {
  Card { title: "The dry season", lines: two_giraffes + ["", dry_goal()], prompt: "begin" }
}

// A dry season's card has no room for more gaps, if it's to leave the top line in view.
pub fn paused(climate: Climate) -> Card {
  lines = match climate {
    :ordinary => instructions
    :dry => scouting + tactics + old_trails + [""] + two_giraffes + [dry_goal()]
  }

  Card { title: "Paused", lines, prompt: "carry on" }
}

pub fn quitting() -> Card {
  lines: List<Text> = ["Nothing is saved, so this season would be lost.", "", "Press y to quit."]
  Card { title: "Quit?", lines, prompt: "go back" }
}

pub fn dusk(current: Season) -> Card {
  (foliage, animals) = (current.today.crown, current.today.herd)
  var feats = animals.ambushes().with_noun("ambush", "ambushes")
  if current.climate is :dry {
    feats.add(" and {animals.stampedes.with_noun("stampede", "stampedes")}")
  }

  tally = "You saved {foliage.leaves()} of {foliage.at_dawn} leaves, with {feats}."
  title = "Dusk on day {current.day_number()}"
  match current.outcome() {
    :grows(grown) => Card { title, lines: [tally, ""] + tomorrow(current, grown), prompt: "sleep" }
    :dies =>
      ending(current, "The tree is stripped", tally, "It needed {season.fewest_to_live} to live.")
    :survives => ending(
      current,
      "The tree lives",
      tally,
      "With {current.climate.fewest_to_flower}, it would have flowered.",
    )
    :flowers =>
      ending(current, "The tree flowers!", tally, "The rains have come, and the herd moves on.")
  }
}

fn tomorrow(current: Season, grown: season.Growth) -> List<Text> {
  (leader, companion) = current.climate.visitors(current.day_number())
  visitors: List<Text> = if companion is some(second) {
    [
      "Tomorrow brings {leader.title} and {second.title}.",
      "For the {leader.noun}: {needs(leader)}",
      "For the {second.noun}: {needs(second)}",
    ]
  } else {
    ["Tomorrow brings {leader.title}, who eats faster.", "It takes {needs(leader)}"]
  }

  ["Overnight they grow to {grown.leaves}, on {2 * grown.boughs} branches.", ""] + visitors
}

fn needs(visitor: Visitor) -> Text {
  "{visitor.to_flinch} ants to guard a branch, and {visitor.to_bolt} for an ambush."
}

fn ending(current: Season, title: Str, tally: Str, verdict: Str) -> Card {
  days = (current.saved_before + [current.today.crown.leaves()]).map(saved => "{saved}").join(", ")
  lines: List<Text> = [tally, verdict, "", "Saved each day: {days}"]
  Card { title, lines, prompt: "plant a tree for {either_season}" }
}
