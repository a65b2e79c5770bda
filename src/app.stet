// The state of the interface, and what the keeper can do to it. It knows nothing about the screen.
import ./tree { Tree }

pub data App { paths: List<Text>, selected: Size = 0 }

pub fn App.new(first: Tree) -> App { App { paths: first.paths() } }
