// Deals one node at a time, as README.md describes it.
fn dealt(capacities: [Int], count: Int, ends: Ends) -> List<Int> {
  var counts = capacities.map(_ => 1)
  for _ in capacities.size..count {
    with_room = List.filled_by(counts.size, k => k).filter(k => counts[k] < capacities[k])
    next = with_room.min_by(k => {
      fixed =
        Int(k == 0 and ends is :low | :both) + Int(k == counts.size - 1 and ends is :high | :both)
      (2 * counts[k] - 1 - fixed, k)
    }) else break

    counts[next] += 1
  }

  counts
}

type Capacity = Int where 1 <= it <= 8
type Capacities = List<Capacity> where 1 <= it.size <= 7
type Count = Int where -1 <= it <= 30

test "nodes are shared as if one at a time" (capacities: Capacities, count: Count, ends: Ends) {
  sizes = capacities.map(capacity => Int(capacity))
  if sizes.size > 1 and count < sizes.size {
    _ = share_nodes(sizes, count, ends) catch problem {
      expect problem == :too_few_for_bands(sizes.size)
      return
    }

    panic("it wasn't refused")
  } else if count < 1 or (count == 1 and ends is :both) {
    expect share_nodes(sizes, count, ends) fails :too_few_nodes
  } else {
    expect share_nodes(sizes, count, ends) == dealt(sizes, count, ends)
  }
}

test "a fixed end puts its band first in line" {
  expect share_nodes([9, 9, 9], 4, :neither) == [2, 1, 1]
  expect share_nodes([9, 9, 9], 4, :high) == [1, 1, 2]
  expect share_nodes([9, 9, 9], 5, :both) == [2, 1, 2]
}

test "a whole band takes no more" {
  expect share_nodes([1, 9, 2], 8, :both) == [1, 5, 2]
  expect share_nodes([1, 9, 2], Int.max_value(), :neither) == [1, 9, 2]
}
