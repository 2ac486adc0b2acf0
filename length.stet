// A number of things, such as steps or pieces, of which there has to be at least one.
pub type Length = Int where it >= 1
