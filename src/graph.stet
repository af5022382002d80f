// The terms that the search and the renumbering share. They know a movement only by its position.

// Positions run from 1 to the number of movements, with no gaps.
pub type Position = Size

// A constraint: `first` has to come before `second`.
pub data Link { first: Position, second: Position }

// Forward follows a link from its first movement to its second.
pub type Direction = forward | backward
