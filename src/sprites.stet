// The little drawings that make up the parade. Each is listed from the top down, and faces right.
import ./inks { Ink }
import ./units { Kind }

// What changes between two drawings of the same sprite.
pub data Outfit { costume: Ink, boots: Ink = :boot }

// Returns the ink for one letter of a sprite, or none where it's see-through.
pub fn Outfit.ink(self, letter: u8) -> Ink? {
  match letter {
    '.' => none
    'C' => @costume
    'B' => @boots
    'k' => :black
    'w' => :white
    'f' => :skin
    'h' => :brown
    'y' => :gold
    'm' => :mustard
    'r' => :red
    'n' => :navy
    'g' => :green
    'p' => :pink
    's' => :stone
    else => panic("a sprite has a letter with no ink")
  }
}

// Gives neighbouring units different colours.
pub fn costume(kind: Kind, place: Size) -> Ink {
  choices: [Ink; 3] = match kind {
    :band => [:red, :green, :purple]
    :dancers => [:green, :pink, :purple]
    :float => [:purple, :red, :navy]
  }

  choices[place / 2 % 3]
}

// A person's boots are always the middle of the bottom row, which is the column they're judged in.
pub table person(kind: Kind, is_knee_up: Bool) -> [Str; 7] {
  :band    | false => [".k.", ".k.", ".fy", "CC.", "CC.", ".n.", ".B."]
  :band    | true  => [".k.", ".ky", ".f.", "CC.", "CC.", ".nn", ".B."]
  :dancers | false => ["...", ".h.", ".f.", ".Cy", ".C.", "CC.", ".B."]
  :dancers | true  => ["y..", "fh.", ".f.", ".C.", ".CC", ".f.", ".B."]
  :float   | false => ["...", ".h.", ".f.", ".C.", ".C.", ".m.", ".B."]
  :float   | true  => ["...", ".h.", ".f.", ".C.", ".C.", ".mm", ".B."]
}

const swan = [
  "....ww.",
  "....wwy",
  "....w..",
  "w...w..",
  "www.ww.",
  ".wwwww.",
  "CCCCCCC",
  "yCyCyCy",
  ".k...k.",
]

const castle = [
  "...rr..",
  "...k...",
  "s.s.s.s",
  "sssssss",
  ".sysys.",
  ".sskss.",
  "CCCCCCC",
  "yCyCyCy",
  ".k...k.",
]

const dragon = [
  "....r..",
  "....ggg",
  "g...gr.",
  "g.r.g..",
  "ggggg..",
  ".g..g..",
  "CCCCCCC",
  "yCyCyCy",
  ".k...k.",
]

const cake = [
  "...y...",
  "...w...",
  "..ppp..",
  "..www..",
  ".ppppp.",
  ".wwwww.",
  "CCCCCCC",
  "yCyCyCy",
  ".k...k.",
]

// The metres from a float's first column back to the middle of its cart.
pub const cart_offset = 7

pub fn cart(floats_ahead: Size) -> [Str; 9] { [swan, dragon, castle, cake][floats_ahead % 4] }

// A pontoon's drum, below the foot of its post.
pub const tank = [
  ".kk.",
  ".CC.",
  "CwCC",
  "CCCC",
  "CCCC",
  ".CC.",
]
