// The slow search that the solver and Check are compared with. It must share no code with them.
import ./stall { Stall }

// Tries every pull from every position, with no estimates.
pub fn fewest_pulls(start: Stall, max_pulls: Int = Int.max_value()) -> Int? {
  columns = List.filled_by(start.pyramid.rows[0].size, column => column)
  var stalls: List<Stall> = [start]
  while not stalls.is_empty() {
    if stalls.any(stall => stall.is_finished()) { return stalls[0].pulls.size }
    if stalls[0].pulls.size == max_pulls { return none }
    later = stalls.flat_map(stall => columns.filter_map(column => stall.after([column])))
    stalls =
      Map.of(later, stall => ((stall.pyramid.rows, stall.sold.size, stall.bag), stall)).values()
  }

  none
}
