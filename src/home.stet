// Tells the kitchen's own folder from whatever else comes to be at its path. A drive that drops out
// can leave nothing there, or an empty folder.
import io

pub data Displaced {}

pub Displaced is Shown {
  fn text(self) -> LogLine { "the kitchen's folder is gone. Put it back" }
}

// The folder is held open, or the system could give its identity to a new one. That takes a port,
// since the program's state is copied for each event.
pub shared port Home = OwnFolder { hold, is_own }

pub type OwnFolder { held: (io.Folder, io.Stat)? = none }

default Home = OwnFolder {}

pub fn OwnFolder.hold(edit self, take folder: io.Folder, identity: io.Stat) {
  @held = (folder, identity)
}

pub fn OwnFolder.is_own(self, found: io.Stat) -> Bool {
  @held is some((_, identity)) and identity.is_same_file(found)
}

// From now on, the folder that's at this path is the kitchen's own.
pub fn settle_in(path: Path) {
  folder = io.Folder.open_to_read(path)
  identity = folder.stat() else fail Displaced {}
  Home.hold(folder, identity)
}

// Fails unless the kitchen's own folder is at this path.
pub fn check(path: Path) {
  found = io.stat(path) else fail Displaced {}
  if not Home.is_own(found) { fail Displaced {} }
}
