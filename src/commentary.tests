import ./places { left_fork }
import ./season { Climate }

// A day on one bough, with a column that's led up to each giraffe as it sniffs.
fn moments_of(days_past: Int, seed: Int) -> List<Day> {
  (leader, companion) = Climate.dry.visitors(days_past)
  var today = Day.new(leader, 1, 32, seed, companion), moments = List<Day>()
  today.toggle_scent()
  today.steer(:up)
  while not today.is_over() {
    today.tick()
    moments.push(today)
    if not today.scout.is_resting() { continue }
    if not today.scout.is_laying { today.toggle_scent() }
    biter = today.herd.giraffes().first_where(animal => animal.activity is :sniffing(_, _))
    if today.scout.cell == left_fork and biter is some(animal) {
      today.steer(if animal.mouth.column < left_fork.column { :left } else { :right })
    } else if today.scout.cell != left_fork
        and today.herd.giraffes().all(animal => animal.target() != today.scout.cell) {
      today.steer(:down)
    }
  }

  moments
}

fn is_biting(animal: Giraffe) -> Bool {
  animal.activity is :sniffing(_, _) | :feeding(_, _) | :flinching(_) | :ambushed(_)
}

test "the advice fits, names its giraffe, puts a bite before a walk and announces a stampede" {
  var stampedes = 0
  for day_index in 0..20 {
    for today in moments_of(day_index % 5, day_index) {
      line = describe(today)
      expect line.char_count() <= 79
      expect line.contains("STAMPEDE") == today.herd.giraffes().all(animal => animal.has_bolted())
      expect is_triumph(today) == (line.contains("STAMPEDE") or line.contains("AMBUSH"))
      if line.contains("STAMPEDE") {
        stampedes += 1
        continue
      }

      named = today.herd.giraffes()
        .filter(animal => line.contains("{animal.visitor.noun} ({animal.role.letter})"))
      expect named.size == if today.ticks <= 120 { 2 } else { 1 }
      expect is_biting(named[0]) == today.herd.giraffes().any(animal => is_biting(animal))
      expect line.contains("about to bite")
        == today.herd.giraffes().any(animal => animal.activity is :sniffing(_, _))
      expect line.contains("about to bite") == (named[0].activity is :sniffing(_, _))
    }
  }

  expect stampedes > 0
}
