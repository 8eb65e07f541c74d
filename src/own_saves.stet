// Remembers what this copy last read from its save or wrote to it, which is all that it may write
// over.
//
// This isn't part of the App, which is rolled back after a panic while the disk isn't.
pub shared port OwnSaves = Versions { has, add, keep_only }

// A save that fails may still have reached the disk, so after one there's more than one version.
pub type Versions { all: List<List<u8>> = [] }

pub fn Versions.new() -> Versions { Versions {} }

fn Versions.has(self, contents: [u8]) -> Bool { @all.any(version => version == contents) }

fn Versions.add(edit self, contents: [u8]) { @all.push_unique(copy contents) }

fn Versions.keep_only(edit self, contents: [u8]) { @all = [copy contents] }
