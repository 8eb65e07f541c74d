// The folder that holds the career between runs.
import io
import settings
import ./app { App, SaveState }
import ./own_saves { OwnSaves }
import ./saved

const file_name = "career"

// A copy that has just been killed may take a moment to let go of the folder.
const lock_wait = 500ms

// Only `open` makes one, so no save is written without the lock, or before it has been read. Saves
// go through the open folder, since by then its path may lead to another copy's career.
pub type SaveFolder { path: Path, folder: io.Folder, lock: io.Lock }

// All that can go wrong with a save. `open` fails with the first five, which keep the game from
// starting, and `save` with the last. Each Text is a path.
pub type Trouble =
  | no_home
  | nowhere(io.Error)
  | in_use(Text)
  | unreadable(io.Error)
  | damaged(Text)
  | not_saved(io.Error)

Trouble is Shown {
  fn text(self) -> LogLine {
    match self {
      :no_home => "there's nowhere to save, since neither XDG_STATE_HOME nor HOME is a full path"
      :nowhere(error) => "there's nowhere to save: {error}"
      :in_use(path) => "another running copy has the career in {path} open"
      :unreadable(error) => "the save is unreadable: {error}"
      :damaged(path) => "the save at {path} is damaged"
      :not_saved(io.Error { reason: :changed, .. }) => "the save was changed by something else"
      :not_saved(error) => "{error}"
    }
  }
}

// Returns the folder and the career that's saved in it, which is `fresh` if there was none.
pub fn open(take fresh: App, seed: Int) -> (SaveFolder, App) fails Trouble {
  // Which career opens doesn't depend on the working folder.
  claim before io.Folder.open_or_create(place) { place.display().starts_with("/") }

  // The save is read under the lock, and written only if it was missing or has been restored.
  claim before read_career(_, _) { io.Folder.lock returned _ }
  claim before io.Folder.save(_, _, _, _, _) { read_career returned _ }

  // She gets the career that was read, if there was one.
  claim if succeeds {
    any read_career(_, _) returned found {
      found is not some(kept) or result.1.has_progress_of(kept)
    }
  }

  path = location() else fail Trouble.no_home
  folder = io.Folder.open_or_create(path) catch e { fail Trouble.nowhere(e) }
  lock = folder.lock(lock_wait) catch e {
    fail if e.reason is :busy { Trouble.in_use(folder.name) } else { Trouble.nowhere(e) }
  }

  career = read_career(folder, seed)
  is_new = career is none
  var app = career else fresh
  save_folder = SaveFolder { path, folder, lock }

  // Only a save shows that there's somewhere to save. A full disk doesn't keep her from a career
  // that's on it already.
  save_folder.save(edit app) catch :not_saved(e) {
    if is_new or e.reason is not :full { fail Trouble.nowhere(e) }
  }

  (save_folder, app)
}

fn location() -> Path? {
  (if_absolute(settings.path("XDG_STATE_HOME/small-print"))
      else if_absolute(settings.path("HOME/.local/state/small-print"))) catch _ {
    none
  }
}

fn if_absolute(take path: Path?) -> Path? {
  if path is some(found) and found.display().starts_with("/") { path } else { none }
}

// Returns none if there's no save.
fn read_career(folder: io.Folder, seed: Int) -> App? fails Trouble {
  claim if succeeds and result is none {
    any io.Folder.read(_, _, _) failed error { error.reason is :missing }
  }

  claim if succeeds and result is some(app) {
    any io.Folder.read(_, _, _) returned contents {
      saved.decode(contents) is some(career) and app.is_saved_as(career)
    }
  }

  contents = folder.read(file_name) catch e {
    if e.reason is :missing { return none }
    fail Trouble.unreadable(e)
  }

  career = saved.decode(contents) else fail Trouble.damaged(folder.name_of(file_name))
  app = App.restored(career, seed) else fail Trouble.damaged(folder.name_of(file_name))
  OwnSaves.note_on_disk(contents)
  app
}

// Leaves the save alone, and fails, if something else has changed it. A signal doesn't cut this
// short.
pub fn SaveFolder.save(self, edit app: App) fails Trouble {
  claim app.has_progress_of(old app)
  claim app.save_state == if succeeds { SaveState.saved } else { SaveState.failed }
  claim if succeeds { io.Folder.save returned _ }
  claim before io.Folder.save(_, _, written, _, _) {
    saved.decode(written) is some(career) and (old app).is_saved_as(career)
  }

  // It looks before it writes, and has found either no save or one of its own.
  claim before io.Folder.save(_, _, _, _, _) {
    (any io.Folder.read(_, _, _) failed error { error.reason is :missing })
      or any io.Folder.read(_, _, _) returned found { OwnSaves.has(found) returned true }
  }

  contents = saved.encode(app.saved())
  as_cleanup(() => @write(contents)) catch e {
    app.note_save(has_succeeded: false)
    fail Trouble.not_saved(e)
  }

  app.note_save(has_succeeded: true)
}

fn SaveFolder.write(self, contents: [u8]) {
  @check_in_place()
  found = @read_own_save()

  // This comes first, since a save can fail after it has replaced the file.
  OwnSaves.note_attempt(found, contents)
  @folder.save(file_name, contents)
  OwnSaves.note_on_disk(contents)
}

// Fails if the folder has been moved, since the next run wouldn't find the save there.
fn SaveFolder.check_in_place(self) {
  found = io.stat(@path) else fail io.error(@path, :missing)
  is_in_place = @folder.stat() is some(held) and found.is_same_file(held)
  if not is_in_place { fail io.error(@path, :changed) }
}

// Returns none if the save is missing, and fails if it isn't what this copy last read or wrote.
fn SaveFolder.read_own_save(self) -> List<u8>? {
  changed = @folder.error(file_name, :changed)
  found = @folder.read(file_name) catch e {
    if e.reason is :missing { return none }
    fail if e.reason is :link | :is_folder | :not_file { changed } else { e }
  }

  if not OwnSaves.has(found) { fail changed }
  found
}
