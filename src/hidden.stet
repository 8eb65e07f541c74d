// Holds a value that can be read in just one way, so that a claim can list all of its readers. The
// module that keeps one can't add another way, as it could for a private field of its own.
pub type Hidden<T> { value: T }

pub fn Hidden.of<T>(take value: T) -> Hidden<T> { Hidden { value } }

pub fn Hidden.open(self) -> read T { @value }
