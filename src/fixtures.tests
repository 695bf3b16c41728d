// Shows that several modules' tests use.
import ./reader
import ./show { Show }

// In seconds, the walk is: L -2- West -10- East -2- R.
pub const hall = """
  pace: 1
  stage: 1 2, 9 6
  door L: 0 2
  station West: 0 0
  station East: 10 0
  door R: 10 2
  path: L, West, East, R
  helper Sam
  """

pub fn in_hall(lines: Str) -> Show { reader.read("{hall}\n{lines}") }

pub const one_scene = """
  garment hat: on 1, off 1
  role Page: hat
  actor Ada
  plays Page: enters 0:00 L, exits 1:00 R
  """
