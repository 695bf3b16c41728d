// Shows that several modules' tests use.
import ./reader
import ./show { Show }

// In seconds, the walk is: L -2- West -10- East -2- R.
pub const hall = """
  pace: 1
  stage: 1 2, 9 6
  door L: 0 2
  station West: 0 0
  station East: 10 0
  door R: 10 2
  path: L, West, East, R
  helper Sam
  """

pub fn in_hall(lines: Str) -> Show { reader.read("{hall}\n{lines}") }

pub const one_scene = """
  garment hat: on 1, off 1
  role Page: hat
  actor Ada
  plays Page: enters 0:00 L, exits 1:00 R
  """

// Two actors trade their only garments, from opposite sides of the stage.
pub const swap = """
  garment robe: on 8, off 4
  garment rags: on 6, off 2
  role Prince: robe
  role Pauper: rags
  actor Ada
  plays Prince: enters 0:00 L, exits 1:00 L
  plays Pauper: enters 1:40 L, exits 3:00 L
  actor Ben
  plays Pauper: enters 0:00 R, exits 1:00 R
  plays Prince: enters 1:40 R, exits 3:00 R
  """
