// The state of the whole program.
import ./tree { Tree }

pub data App { tree: Tree }

pub fn App.new() -> App { App { tree: Tree.new(10) } }
