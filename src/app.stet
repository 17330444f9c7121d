// The state of the whole program.
import ./day { Day }

pub data App { day: Day }

pub fn App.new() -> App { App { day: Day.new(5) } }
