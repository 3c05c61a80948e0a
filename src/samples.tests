// A small riverbank that the tests share.
import ./land { Land }

// A wall of brush hides the river from the left half of the plain.
pub const sample_plan = """
  2222222222222222222222222222225555555555
  ,,,,,,,,,,,,,,,,,,,,,,,,,,,,,,,,,,,,,,,,
  ,,,,,,,,,,,,,,,,,,,,,,,,,,,,,,,,,,,,,,,,
  ________________________^^^_____________
  ~~~~~~~~~~~~~~~~~~~~~~~~~~~~~~~~~~~~~~~~
  ~~~~~~~~~~~~~~~~~~~~~~~~~~~~~~~~~~~~~~~~
  ~~~~~~~~~~~~~~~~~~~~~~~~~~~~~~~~~~~~~~~~
  ~~~~~~~~~~~~~~~~~~~~~~~~~~~~~~~~~~~~~~~~
  ========================//==============
  ........................................
  ######################..................
  ........................................
  ..............................O.........
  ........................................
  ........................................
  ........................................
  ........................................
  ........................................
  ........................................
  """

pub fn sample_land(budget: Size = 10) -> Land { Land.new(sample_plan, budget) }
