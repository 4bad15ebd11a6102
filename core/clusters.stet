// Repairs the nodes that rounding may have drowned, such as those beside a fill value of 1e20.
//
// A node may be off by about 1e-16 of the span of its rule's nodes. Values that are much closer
// together than that span look like one point to every moment, so no moment shows whether their
// nodes are among them. `Sample.is_interlaced_by` catches some that aren't, but not one that has
// drifted into the gap beside them.

import math
import ./ends { Ends }
import ./jacobi { Point }
import ./moments { Target }
import ./polynomials { Polynomials }
import ./request { Request, target_of }
import ./sample { Sample, with_weights_divided }

// As shares of the span: how close a node is to the rest of its cluster, how far rounding may have
// moved it, and how wide a cluster has to be for its nodes to have four digits left.
const cluster_reach = 1e-10
const node_rounding = 2e-15
const narrowest_resolved = 1e-12

// A rule's nodes from `start` up to `end`, and the sample's points that are around them.
data Cluster { start: Size, end: Size, points: [Point] }

// Returns a rule with each cluster's nodes built again from its own points, which gives them their
// digits back. Returns none if rounding prevents that.
//
// The rest of the data may have had a say in those nodes, as a long tail does. So if the repaired
// rule misses the target's moments, the nodes are returned as they were.
pub fn repair_clusters(
  take nodes: List<Point>,
  sample: Sample,
  target: Target,
  request: Request,
) -> List<Point>? {
  var repaired = copy nodes
  for cluster in clusters_of(nodes, sample) {
    // allow(may-not-terminate): a cluster has fewer nodes than its rule.
    own = try cluster.own_rule(nodes, request)
    if not cluster.gains_from(own, nodes) { continue }
    for k, point in own { repaired[cluster.start + k] = point }
  }

  degree = request.ends.degree(nodes.size)
  if repaired != nodes and target.is_met(repaired, degree) { repaired } else { nodes }
}

// Returns the clusters whose nodes have the weight of their points. Each has two or more points,
// and at least one for each of its nodes. None has all of the nodes.
fn clusters_of(nodes: [Point], sample: Sample) -> List<Cluster> {
  from sample

  reach = of_span(cluster_reach, nodes)
  var clusters = List<Cluster>(), start = 0
  for end in 1..=nodes.size {
    if end < nodes.size and nodes[end].at - nodes[end - 1].at <= reach { continue }

    first = sample.points.partition_point(point => point.at < nodes[start].at - reach)
    past = sample.points.partition_point(point => point.at <= nodes[end - 1].at + reach)
    if past - first >= max(2, end - start) and end - start < nodes.size {
      points = sample.points[first..past]
      if weigh_the_same(nodes[start..end], points) { clusters.push(Cluster { start, end, points }) }
    }

    start = end
  }

  clusters
}

fn weigh_the_same(nodes: [Point], points: [Point]) -> Bool {
  weight = math.sum_of(points, point => point.weight)
  nodes.sum(node => node.weight).is_near(weight, 1e-6 * weight)
}

// Returns the rule of the cluster's points alone, with the count and the weight of its nodes.
fn Cluster.own_rule(self, nodes: [Point], whole: Request) -> List<Point>? {
  ends = Ends.of(whole.ends.fixes_low and @start == 0, whole.ends.fixes_high and @end == nodes.size)
  share = nodes[@start..@end].sum(node => node.weight)
  request = Request { ..whole, count: @end - @start, ends }
  own = Sample.of_points(@points) catch _ { panic("a sample's points have weight") }
  if @points.size == request.count { return with_weights_divided(own.points, 1.0 / share) }

  // A cluster may have clusters of its own.
  target = target_of(own, request)
  plain = try Polynomials.new(own, target.frame, request).rule(request.count)
  var points = try repair_clusters(plain, own, target, request)
  for edit point in points { point.weight *= share }
  points
}

// Returns whether the cluster's own rule is better than the nodes that it has. If those have digits
// left, they may show the pull of the other data, so they're only moved within their rounding.
fn Cluster.gains_from(self, own: [Point], nodes: [Point]) -> Bool {
  (present, first, last) = (nodes[@start..@end], @points[0].at, @points[@points.size - 1].at)
  weight = present.sum(node => node.weight)
  pull = present.sum(node => node.weight / weight * (node.at - first))
  max(last - first, pull.abs()) < of_span(narrowest_resolved, nodes) or every k, node in own {
    present[k].at.is_near(node.at, of_span(node_rounding, nodes))
  }
}

// The span itself could overflow.
fn of_span(share: F64, nodes: [Point]) -> F64 {
  share * nodes[nodes.size - 1].at - share * nodes[0].at
}
