// Remembers what this copy last read from its save or wrote to it, which is all that it may write
// over. Only save_folder uses this, so with --no-save it's never called.
//
// It's a port because it can't be part of the App, which is rolled back after a panic while the
// disk isn't, nor of the SaveFolder, which the screens' task can't change.
pub shared port OwnSaves = Versions { has, note_on_disk, note_attempt }

default OwnSaves = Versions {}

// A save that fails may still have reached the disk, so after one there's more than one version.
type Versions { all: List<List<u8>> = [] }

fn Versions.has(self, contents: [u8]) -> Bool { @all.any(version => version == contents) }

// The file is known to hold just this, so from now on an earlier version counts as a change.
fn Versions.note_on_disk(edit self, contents: [u8]) { @all = [copy contents] }

// `contents` is about to be written over what was `found`, which is none if the file was missing.
fn Versions.note_attempt(edit self, found: List<u8>?, contents: [u8]) {
  // What was found settles which version a failed save left. The others are forgotten now, in case
  // this save fails too, or one of them could be put back and then written over.
  if found is some(current) { @note_on_disk(current) }
  @all.push_unique(copy contents)
}
