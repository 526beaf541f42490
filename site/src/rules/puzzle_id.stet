// What names a puzzle, in a link and in what's saved.
import json { Json }
import ./level { Level }
import ./town { District }

pub const last_number = 999_999

pub type PuzzleNumber = Int where 1 <= it <= last_number

// What was saved before there were levels is Normal's.
pub data PuzzleId { district: District, number: PuzzleNumber, level: Level = :normal }

pub PuzzleId is Json { omits_defaults = true }

pub const first_puzzle = PuzzleId { district: :market, number: 1 }

pub fn PuzzleId.parse(district: Str, number: Str, level: Str) -> PuzzleId? {
  PuzzleId {
    district: try District.from_name(district),
    number: try PuzzleNumber.of(try number.to_int()),
    level: Level.from_name(level) else :normal,
  }
}

// Each district has a numbered series of puzzles for each level.
pub fn PuzzleId.is_in_series_of(self, other: PuzzleId) -> Bool {
  @district == other.district and @level == other.level
}

// The numbers go round, so there's always a next puzzle.
pub fn PuzzleId.plus(self, steps: Int) -> PuzzleId {
  PuzzleId { ..self, number: (@number - 1 + steps).floor_mod(last_number) + 1 }
}
