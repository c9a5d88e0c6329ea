// The figures in README.md's promises, in seconds, for claims and proofs alone. They're spelled out
// again on purpose: if a claim used the code's own constant, a slip there would change both.
pub const shortest_piece = 10     // 0:10
pub const longest_piece = 180     // 3:00
pub const longest_workout = 4200  // 70:00
pub const longest_mix = 4500      // 75:00
pub const most_leeway = 30
