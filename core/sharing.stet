// How a rule's nodes are shared among its bands.

import ./ends { Ends }
import ./problem { Problem }

// Returns how many nodes each band gets. A band's capacity is its number of distinct values.
//
// Each gets one. Each further node goes to the band whose degree is lowest so far, or the leftmost
// on a tie, of those that have room for it.
pub fn share_nodes(capacities: [Int], count: Int, ends: Ends) -> List<Int> {
  require capacities.size > 0 and every capacity in capacities { capacity > 0 }
  claim succeeds == (count >= capacities.size and count >= ends.fewest_nodes())
  claim if 1 < capacities.size and count < capacities.size {
    fails Problem.too_few_for_bands(needed) and needed == capacities.size
  }

  claim if succeeds {
    result.size == capacities.size and every k, nodes in result { 1 <= nodes <= capacities[k] }
  }

  // No node is left over while a band has room for it.
  claim if succeeds {
    result.sum() == count or (result.sum() < count and result == capacities)
  }

  claim if succeeds {
    every k in 0..result.size {
      every other in 0..result.size {
        if result[k] > 1 and result[other] < capacities[other] {
          last_turn = degree_of(k, result, ends) - 2
          next_turn = degree_of(other, result, ends)
          last_turn < next_turn or (last_turn == next_turn and k < other)
        }
      }
    }
  }

  bands = capacities.size
  if bands > 1 and count < bands { fail Problem.too_few_for_bands(bands) }
  if count < ends.fewest_nodes() { fail Problem.too_few_nodes }

  var counts = List.filled(bands, 1), left = count - bands, degree = ends.degree(1)
  var open = List.filled_by(bands, k => k)
  spec var turn = (degree, 0)
  while left > 0 and not open.is_empty() {
    invariant left >= 0 and counts.size == bands and counts.sum() + left == count
    invariant every k in 0..bands { counts[k] == capacities[k] or open.has(k) }
    invariant every j in 0..open.size {
      every i in 0..j { open[i] < open[j] }
    }

    // `turn` is the degree and the band that the dealing has got to, which is why it's fair.
    invariant is_dealt_up_to(turn.0, turn.1, counts, capacities, ends)
    invariant left == 0 or is_dealt_up_to(degree, 0, counts, capacities, ends)

    spec turn = (degree, 0)
    for at, k in open {
      invariant left >= 0 and counts.size == bands and counts.sum() + left == count
      invariant every i in 0..bands { 1 <= counts[i] <= capacities[i] }
      invariant every i in 0..bands { counts[i] == capacities[i] or open.has(i) }
      invariant turn.0 == degree and is_dealt_up_to(degree, turn.1, counts, capacities, ends)
      invariant turn.1 == 0 or every i in at..open.size { turn.1 <= open[i] }
      invariant left == 0 or every i in 0..at { open[i] < turn.1 }

      if left == 0 { continue }
      if counts[k] < capacities[k] and ends.of_band(k, bands).degree(counts[k]) == degree {
        counts[k] += 1
        left -= 1
      }

      spec turn = (degree, k + 1)
    }

    open.retain(k => counts[k] < capacities[k])
    degree += 1
  }

  counts
}

spec fn degree_of(band: Int, counts: [Int], ends: Ends) -> Int {
  fixed = Int(ends.fixes_low and band == 0) + Int(ends.fixes_high and band == counts.size - 1)
  2 * (counts.get(band) else 0) - 1 - fixed
}

// True if each band has had its turns before the one that band `next` has at this degree, and no
// more.
spec fn is_dealt_up_to(
  degree: Int,
  next: Int,
  counts: [Int],
  capacities: [Int],
  ends: Ends,
) -> Bool {
  counts.size == capacities.size and every k in 0..counts.size {
    due = if k < next { degree + 1 } else { degree }
    (counts[k] == 1 or degree_of(k, counts, ends) - 2 < due)
      and (counts[k] == capacities[k] or degree_of(k, counts, ends) >= due)
  }
}
