// Where the game is kept, and the only code that reads or writes that file.
import cli
import io
import settings
import tasks
import ./app { App }
import ./merge { merged }
import ./saved { SavedGame }

pub type SaveFile { folder: Path, pub readonly path: Path }

pub data NotASavedGame {}

// A window that was suspended in the middle of its save mustn't freeze the others.
const longest_wait = 3s

// Returns none if there's nowhere to save.
pub fn find(chosen: cli.File?) -> SaveFile? {
  if chosen is some(file) {
    return SaveFile { folder: "{file.setting().parent_folder()}", path: file.path() }
  }

  folder =
    settings.path("XDG_STATE_HOME/one-van") else try settings.path("HOME/.local/state/one-van")
  SaveFile { folder, path: "{folder}/save" }
}

pub fn SaveFile.load(self) -> SavedGame {
  found = io.stat(@path) else return SavedGame.new()
  if found.kind is not :file { fail NotASavedGame {} }  // Reading a pipe or a device may never end.
  game_in(io.read(@path))
}

fn game_in(contents: [u8]?) -> SavedGame {
  saved.parse(contents else []) else fail NotASavedGame {}
}

// Windows take turns, so each merges its work with all that the others have saved.
fn SaveFile.write(self, app: App) {
  // If a file has the folder's name, `make_folders` would look at it, which the limits deny.
  if Fs.stat_path(:path(@path)) is :failed(:not_folder) { fail io.error(@path, :not_folder) }

  io.make_folders(@folder)
  io.update(@path, wait: longest_wait, contents => {
    // Failing leaves the file as it is, so one that isn't a saved game is never changed.
    claim if succeeds { saved.parse(contents else []) is not none }

    merged(app, game_in(contents)).text().into_bytes()
  })
}

// Returns the reason if the game wasn't saved. A signal doesn't cut this short, though it sets a
// time by which the whole program ends.
pub fn save(app: App, place: SaveFile?) -> Text? {
  claim if result is none { io.update returned _ }
  claim never uses files except [Fs.stat_path, io.make_folders, io.update]

  file = place else return "neither XDG_STATE_HOME nor HOME is set"
  tasks.uncanceled(forever, () => file.write(app)) catch e {
    return match e {
      NotASavedGame(_) => "the file isn't a saved game"
      io.Error(error) => "{error.reason}"
    }
  }

  none
}
