// The circulation system's own numbers for things. The router only compares them.

pub type Branch = distinct Int
pub type Title = distinct Int
pub type Request = distinct Int

// One physical copy of a title.
pub type Book = distinct Int

// The caller numbers its days from 1, and 0 means no day.
pub type Day = Int where it >= 0
