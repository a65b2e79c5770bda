// The state of the interface, and what the keeper can do to it. It knows nothing about the screen.
import ./outline { Outline }
import ./staging { Staging }
import ./tree { Tree }

// The screen copies this at every key, so whatever grows with the listing is frozen.
pub type App { staging: Frozen<Staging>, pub outline: Outline }

pub fn App.new(first: Tree) -> App {
  App { staging: Frozen.of(Staging(first)), outline: Outline(first) }
}

pub fn App.tree(self) -> read Tree { @staging.tree() }

pub fn App.open_selected(edit self) { @outline.open_selected(@staging.tree()) }

pub fn App.close_selected(edit self) { @outline.close_selected(@staging.tree()) }
