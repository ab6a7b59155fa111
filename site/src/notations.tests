// The matches and castings that the tests know by name.

// Ten turns, after which it's Sun's cue, with roses 9 to 5 and a crowd in the middle.
pub const match_a = "b1d3c6c4e1c3b6b5c1d2e6e5d2f4e5c5f4e3c5a5"

// Aurora 3 on a1, Odile 3 on c5, Clara 3 on d1, Myrtha 1 on f6, Kitri 1 on c1, Sylvia 2 on b6,
// Giselle 1 on f1 and Nikiya 2 on e6.
pub const casting_b = "3a13c53d11f61c12b61f12e6"

// Aurora's last move catches Odile on d4, and it's then Moon's cue.
pub const match_b = "{casting_b}a1a3c5d4a3c5f6f4c5e5"

// Aurora 3 on a1, Odile 2 on b6, Clara 3 on d1, Myrtha 1 on f6, Kitri 1 on c1, Sylvia 3 on c6,
// Giselle 1 on f1 and Nikiya 2 on e6.
pub const casting_c = "3a12b63d11f61c13c61f12e6"

// Sun wins by three catches to none.
pub const match_c = "{casting_c}f1d3e6c4d3b5c6c5b5d5f6e5d5f5"

// Casting C, once the troupes have changed places.
pub const returned_c = "2e13f61a13c63d11d62b11a6"

// Each troupe then has three steps pending, with pauses among them, and it's Sun's cue.
pub const busy_match = "d1d3c6c4b1a2e6f5d3e4c4b3"

// Aurora catches Odile, Myrtha and Nikiya, with one leap each. Each troupe earns a rose.
pub const quick_win = "c1c3d6d4c3e5e6d5e5c5c6b5c5a5"

// Sun adds up to 7, Aurora is on row 2, two dancers are on c5, there are seven entrances, there are
// nine, and an entrance follows a move.
pub const miscast: List<Text> = [
  "2a13c53d11f61c12b61f12e6a1a3",
  "3a23c53d11f61c12b61f12e6a2a3",
  "3a13c53d11f61c12b61f12c5a1a3",
  "3a13c53d11f61c12b61f1a1a3",
  "3a13c53d11f61c12b61f12e61b1a1a3",
  "3a13c53d11f61c12b61f1a1a32e6",
]
