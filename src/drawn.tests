// The ranges that several test files draw their numbers from.

// These are minutes.
pub type Upto5 = Int where 0 <= it <= 5
pub type Upto3h = Int where 0 <= it <= 180
pub type Wait = Int where 0 <= it <= 12
pub type Near = Int where 1 <= it <= 12
pub type Length = Int where 1 <= it <= 100
pub type Offset = Int where -20 <= it <= 40
pub type Rough = Int where -15 <= it <= 15    // The notebook's error, which is within the slack.
pub type Lateness = Int where 0 <= it <= 180  // How long after the night opens a package begins.
pub type Overdue = Int where 0 <= it <= 8 * 60

// These are amounts. Each coin buys three minutes.
pub type Coins = Int where 1 <= it <= 60
pub type FewCoins = Int where 1 <= it <= 10
