// How a rule's nodes are shared among its bands.

import ./ends { Ends }
import ./problem { Problem }

// Returns how many nodes each band gets. A band's capacity is its number of distinct values.
//
// Each gets one. Each further node goes to the band whose degree is lowest so far, or the leftmost
// on a tie, of those that have room for it.
pub fn share_nodes(capacities: [Int], count: Int, ends: Ends) -> List<Int> {
  require capacities.size > 0 and every capacity in capacities { capacity > 0 }

  bands = capacities.size
  if bands > 1 and count < bands { fail Problem.too_few_for_bands(bands) }
  if count < ends.fewest_nodes() { fail Problem.too_few_nodes }

  var counts = List.filled(bands, 1), left = count - bands, degree = ends.degree(1)
  var open = List.filled_by(bands, k => k)
  while left > 0 and not open.is_empty() {
    for k in open {
      if left > 0
          and counts[k] < capacities[k]
          and ends.of_band(k, bands).degree(counts[k]) == degree {
        counts[k] += 1
        left -= 1
      }
    }

    open.retain(k => counts[k] < capacities[k])
    degree += 1
  }

  counts
}
