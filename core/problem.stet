// Why a call was refused. An Int is a position, from 0, in the list that the caller passed, except
// that `too_few_for_bands` holds the number of nodes that are needed.
pub type Problem =
  // A sample or a density.
  | too_few_nodes
  | too_few_for_bands(Int)
  | bad_tolerance
  | bad_cut(Int)
  | nothing_verified
  // A sample. A density can have `no_weight` too.
  | sizes_differ
  | bad_value(Int)
  | bad_weight(Int)
  | no_weight
  // A density.
  | too_many_nodes
  | bad_range
  | infinite_end
  | bad_break(Int)
  | bad_density(F64)
  | not_integrable
  | empty_end
  // A conversion.
  | bad_scale
  | bad_shift
  | overflow
  | nodes_collide
  | too_coarse
  // A grid.
  | no_inputs
  | bad_degree
  | rule_too_small(Int)

Problem is Shown {
  fn text(self) -> Text {
    match self {
      :too_few_nodes => "a rule needs at least one node, or two if both ends are fixed"
      :too_few_for_bands(needed) => "{needed} nodes are needed, one for each band that has weight"
      :bad_tolerance => "the tolerance has to be above 0 and below 1"
      :bad_cut(at) => "cut {at} isn't a number"
      :nothing_verified => "not even the smallest rule could be verified to the tolerance"
      :sizes_differ => "there has to be one weight for each value"
      :bad_value(at) => "value {at} isn't a finite number"
      :bad_weight(at) => "weight {at} is negative or isn't finite"
      :no_weight => "no value with a positive weight was found"
      :too_many_nodes => "a density's rule can't have more nodes than max_splits"
      :bad_range => "the range's low end has to be below its high end"
      :infinite_end => "a node can't be fixed at an infinite end"
      :bad_break(at) => "break {at} isn't a number"
      :bad_density(x) => "the density is negative or isn't finite at {x}"
      :not_integrable =>
        "the density's integral is infinite, or didn't settle to the tolerance within max_splits"
      :empty_end => "a node can't be fixed at an end whose band has no weight"
      :bad_scale => "the scale isn't a finite number"
      :bad_shift => "the shift isn't a finite number"
      :overflow => "a converted node or edge would be too large for an F64"
      :nodes_collide => "a converted node would land on another node, a cut or a density's end"
      :too_coarse => "the F64s in the new units are too far apart for the rule to keep its degree"
      :no_inputs => "a grid needs at least one rule"
      :bad_degree => "a grid's degree can't be negative"
      :rule_too_small(at) => "rule {at} wasn't verified to the grid's degree"
    }
  }
}
