// The terms in which a rule's claims are stated, and why what's true of each band is true of the
// rule that joins them.

part of rule

spec fn severity(outcome: Outcome) -> Int {
  match outcome {
    :whole_sample => 0
    :as_requested => 1
    :limited_by_rounding => 2
    :limited_by_density => 3
  }
}

pub spec fn points_in(bands: [Band]) -> [Point] { bands.flat_map(band => band.points) }

spec fn are_points_of(bands: [Band], nodes: [F64], weights: [F64]) -> Bool {
  identical(nodes, points_in(bands).map(point => point.at))
    and identical(weights, points_in(bands).map(point => point.weight))
}

// True if the rule has the ends that were asked for and no more nodes, and its label is truthful.
// With several bands, it's each of them that answers for its degree.
pub spec fn Rule.answers(self, count: Int, ends: Ends) -> Bool {
  full_degree = gaussian_degree(count, ends)
  @ends == ends and @nodes.size <= count and match @outcome {
    :as_requested => @nodes.size == count and (@bands.size > 1 or @degree == full_degree)
    // That these are all of the sample's values is claimed where those are known, by `fits_sample`.
    :whole_sample => @nodes[0] == @low and @nodes[@nodes.size - 1] == @high
    :limited_by_rounding | :limited_by_density => @bands.size > 1 or @degree < full_degree
  }
}

pub spec fn points_of(rule: Rule) -> [Point] {
  range_list(0, rule.nodes.size).map(k => Point { at: rule.nodes[k], weight: rule.weights[k] })
}

// True if the nodes increase from the first band's first to the last band's last.
spec fn are_in_line(bands: [Band], nodes: [F64]) -> Bool {
  last = bands.last() else return nodes.size == 0
  nodes.size == bands.sum(band => band.count)
    and nodes.size > 0
    and nodes[0] == bands[0].points[0].at
    and nodes[nodes.size - 1] == last.points[last.count - 1].at
    and every k in 1..nodes.size { nodes[k - 1] < nodes[k] }
}

internal spec fn fits_count(band: Band, count: Int) -> Bool {
  band.count <= count
    and if band.outcome is :as_requested | :whole_sample {
      band.count == count
    } else {
      band.degree < gaussian_degree(count, band.ends)
    }
}

internal proof fn counts_add_up(rule: Rule, counts: [Int]) {
  require counts.size == rule.bands.size, rule.nodes.size == rule.bands.sum(band => band.count)
  require every k, band in rule.bands { fits_count(band, counts[k]) }
  claim rule.nodes.size <= counts.sum()
  claim rule.outcome is :whole_sample or rule.answers(counts.sum(), rule.ends)
}

internal proof fn nodes_are_in_bands(rule: Rule) {
  claim every node in rule.nodes {
    any band in rule.bands {
      any point in band.points { identical(node, point.at) }
    }
  }

  claim every band in rule.bands {
    every point in band.points {
      any node in rule.nodes { identical(node, point.at) }
    }
  }
}
