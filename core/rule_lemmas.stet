// Why what's true of each band is true of the rule that joins them.

part of rule

internal spec fn fits_count(band: Band, count: Int) -> Bool {
  band.count <= count
    and if band.outcome is :as_requested | :whole_sample {
      band.count == count
    } else {
      band.degree < gaussian_degree(count, band.ends)
    }
}

internal proof fn counts_add_up(rule: Rule, counts: [Int]) {
  require counts.size == rule.bands.size, rule.nodes.size == rule.bands.sum(band => band.count)
  require every k, band in rule.bands { fits_count(band, counts[k]) }
  claim rule.nodes.size <= counts.sum()
  claim rule.outcome is :whole_sample or rule.answers(counts.sum(), rule.ends)
}

internal proof fn nodes_are_in_bands(rule: Rule) {
  claim every node in rule.nodes {
    any band in rule.bands {
      any point in band.points { identical(node, point.at) }
    }
  }

  claim every band in rule.bands {
    every point in band.points {
      any node in rule.nodes { identical(node, point.at) }
    }
  }
}
