// The state of the whole program.
import ./day { Day }

pub data App { day: Day }

pub fn App.new(seed: Int) -> App { App { day: Day.new(:cow, 5, 130, seed) } }
