// Turns a density into a weighted sample with the same moments, by splitting its pieces until their
// two opinions agree.

import math
import ./edges { Edges }
import ./frame { Frame }
import ./jacobi { Point }
import ./moments { Moment, Target, forgiven_rounding, moments_of }
import ./pieces { Piece }
import ./problem { Problem }
import ./ray { Ray }
import ./request { Request }
import ./sample { Sample, median, with_weights_divided }
import ./scan { spans_beyond }
import ./spans { Span, spans_between, tip_shrinkage }

// Pieces are split until their errors add up to this share of what's allowed. The margin is for a
// jump, where the two opinions can be closer to each other than to the truth.
const error_goal = 0.01

// 0 is always an edge, since so many densities are centered there or are infinite there.
pub fn edges_within(low: F64, high: F64, breaks: [F64]) -> List<F64> {
  claim if low < high {
    every edge in result { low <= edge <= high }
  }

  var edges = [low, high] + (breaks + [0.0]).filter(x => low < x < high)
  edges.sort()
  edges.dedup()
  edges
}

// Returns the spans to start from.
pub fn first_spans<E>(
  density: fn(F64) -> F64 fails E,
  low: F64,
  high: F64,
  breaks: [F64],
) -> List<Span> {
  edges = edges_within(low, high, breaks)
  var spans = List<Span>()
  for k in 1..edges.size {
    (left, right) = (edges[k - 1], edges[k])
    spans.append(
      if not left.is_finite() {
        spans_beyond(Ray { edge: right, direction: -1.0 }, density)
      } else if not right.is_finite() {
        spans_beyond(Ray { edge: left, direction: 1.0 }, density)
      } else {
        spans_between(left, right)
      }
    )
  }

  spans
}

// Returns the sample, and a target that has those of the request's moments that could be settled.
pub fn settle<E>(
  density: fn(F64) -> F64 fails E,
  spans: [Span],
  request: Request,
  max_splits: Int,
) -> (Sample, Target) {
  claim if succeeds { identical(result.1.tolerance, request.tolerance / 2.0) }

  (pieces, survey) = refine(density, spans, request, max_splits)
  if survey is some(found) { return found.conclude(pieces) }

  flaws = pieces.filter_map(piece => piece.flaw)
  fail if flaws.first() is some(flaw) { Problem.bad_density(flaw.at) } else { Problem.no_weight }
}

// Returns a band's weight to about 1%.
pub fn rough_weight<E>(
  density: fn(F64) -> F64 fails E,
  spans: [Span],
  band: Edges,
  max_splits: Int,
) -> F64 {
  request = Request.uncut(1, :neither, band.low, band.high, 0.01)
  (_, survey) = refine(density, spans, request, max_splits)
  survey?.total else 0.0
}

// Splits pieces until none is in doubt, or the splits run out.
fn refine<E>(
  density: fn(F64) -> F64 fails E,
  spans: [Span],
  request: Request,
  max_splits: Int,
) -> (List<Piece>, Survey?) {
  var pieces = sample_all(spans, density), splits_left = max_splits
  loop {
    survey = Survey.of(pieces, request)
    check_flaws(pieces, survey?.total else 0.0, request.tolerance)

    // Until some weight is found, it may be anywhere that's left.
    var doubtful = if survey is some(found) {
      found.doubtful(pieces, splits_left)
    } else {
      pieces.map(piece => piece.can_search())
    }

    mark_lagging_tips(edit doubtful, pieces)
    splits = doubtful.count(is_doubtful => is_doubtful)
    if splits == 0 or splits > splits_left { return (pieces, survey) }

    splits_left -= splits
    pieces = split_marked(pieces, doubtful, density)
  }
}

// A flaw is forgiven if no more than this share of the weight lies as close to the edge, however
// strict the tolerance is. A steep pole whose formula breaks down at 1e-16 comes to nearly this.
const forgiven_share = 1e-8

fn check_flaws(pieces: [Piece], total: F64, tolerance: F64) {
  for piece in pieces {
    flaw = piece.flaw else continue
    if flaw.weight > max(forgiven_share, tolerance) * total { fail Problem.bad_density(flaw.at) }
  }
}

fn sample_all<E>(spans: [Span], density: fn(F64) -> F64 fails E) -> List<Piece> {
  var pieces = spans.map(span => Piece.of(span, density))

  // An empty tip is kept, since the weight may all be closer to the edge than it has looked.
  pieces.retain(piece => piece.span is :tip(_, _) or piece.fine.size + piece.rough.size > 0)
  pieces
}

// A tip that looks empty may only be too long to see what's in it. So it has to keep up with the
// tip on the other side of its edge, where the density may have shown its scale.
fn mark_lagging_tips(edit marks: [Bool], pieces: [Piece]) {
  var shortest = Map<u64, F64>()
  for piece in pieces {
    :tip(ray, length) = piece.span else continue
    edit known = shortest.get_or_insert(ray.edge.bits(), length)
    known = min(known, length)
  }

  for k, piece in pieces {
    :tip(ray, length) = piece.span else continue
    twin = shortest.get(ray.edge.bits()) else panic("each tip's edge was entered above")
    if length > tip_shrinkage * twin and piece.span.can_split() { marks[k] = true }
  }
}

fn split_marked<E>(
  take pieces: List<Piece>,
  marks: [Bool],
  density: fn(F64) -> F64 fails E,
) -> List<Piece> {
  var next = List<Piece>()
  for k, piece in take pieces {
    if marks[k] and piece.span.split() is some(parts) {
      next.append(sample_all(parts, density))
    } else {
      next.push(piece)
    }
  }

  next
}

// The moments of all the pieces so far, which are what each piece's error is judged against.
type Survey { total: F64, target: Target }

// Returns none if the pieces have no weight.
fn Survey.of(pieces: [Piece], request: Request) -> Survey? {
  points = pieces.flat_map(piece => piece.fine)
  total = math.exact_sum(points.map(point => point.weight))
  if total == 0.0 { return none }
  if not total.is_finite() { fail Problem.not_integrable }

  // Half of the tolerance is for the sample's own error, and half is for the rule's.
  (degree, tolerance) = (request.ends.degree(request.count), request.tolerance / 2.0)
  target = Target.new(
    with_weights_divided(points, total),
    frame_around(pieces, request),
    degree,
    tolerance,
  )
  Survey { total, target }
}

// Returns a frame that holds the fixed ends, and each point that has weight.
fn frame_around(pieces: [Piece], request: Request) -> Frame {
  var low = if request.ends.fixes_low { request.low } else { F64.infinity() }
  var high = if request.ends.fixes_high { request.high } else { -F64.infinity() }

  // The median needn't be exact, so each piece's weight is put on one of its points.
  var lumps = List<Point>()
  for piece in pieces {
    for point in piece.fine + piece.rough {
      (low, high) = (min(low, point.at), max(high, point.at))
    }

    if piece.fine.max_by(point => point.weight) is some(heaviest) {
      lumps.push(Point { at: heaviest.at, weight: piece.fine.sum(point => point.weight) })
    }
  }

  lumps.sort_by(lump => lump.at)
  Frame.new(low, median(lumps), high)
}

fn Survey.opinions(self, piece: Piece, degree: Size) -> (List<Moment>, List<Moment>) {
  fine = moments_of(with_weights_divided(piece.fine, @total), @target.frame, degree)
  rough = moments_of(with_weights_divided(piece.rough, @total), @target.frame, degree)
  (fine, rough)
}

// Returns how far the piece's two opinions are apart at each degree, in units of what's allowed.
fn Survey.errors(self, piece: Piece, degree: Size) -> List<F64> {
  (fine, rough) = @opinions(piece, degree)
  List.filled_by(degree + 1, k => @target.misfit(k, fine[k], rough[k]))
}

// For each degree, a piece's two opinions can differ by this share of its moments from rounding
// alone.
const rounding_noise = 16.0 * F64.epsilon()

// Returns the piece's largest error that's more than rounding. Splitting doesn't cure that, and
// would go on until there were so many points that their rounding broke every rule.
fn Survey.curable_error(self, piece: Piece, degree: Size) -> F64 {
  (fine, rough) = @opinions(piece, degree)
  var largest = 0.0
  for k, moment in fine {
    error = @target.misfit(k, moment, rough[k])
    if error <= largest { continue }

    share = rounding_noise * F64(k + 1)

    // Far from 0, the points' places are rounded too. That may use half of what's forgiven for it.
    forgiven = forgiven_rounding(fine, @target.frame, k)
    noise = Moment {
      power: share * moment.magnitude + forgiven.power / 2.0,
      chebyshev: share * fine[0].magnitude + forgiven.chebyshev / 2.0,
    }

    if error >= @target.misfit(k, noise, Moment {}) { largest = error }
  }

  largest
}

// Returns the degree up to which the chosen pieces' errors add up to no more than is allowed, or
// none if even their total weight is too uncertain.
fn Survey.settled_degree(self, pieces: [Piece], is_chosen: fn(Piece) -> Bool) -> Size? {
  degree = @target.degree()

  // A moment that can't be compared is unsettled even if no piece is chosen.
  var totals = List.filled_by(degree + 1, k => @target.misfit(k, Moment {}, Moment {}))
  for piece in pieces {
    if not is_chosen(piece) { continue }
    for k, error in @errors(piece, degree) { totals[k] += error }
  }

  Size.of((totals.find_where(total => total > 1.0) else totals.size) - 1)
}

// A round of splits is cheap if what's left would pay for this many like it.
const rounds_in_reserve = 100

// Marks the pieces that should be split.
fn Survey.doubtful(self, pieces: [Piece], splits_left: Int) -> List<Bool> {
  // No work is spent on a moment that's spoiled by pieces that can't be improved.
  degree = @settled_degree(pieces, piece => not piece.span.can_split()) else 0
  marks = @doubtful_up_to(degree, pieces)
  if marks.count(is_marked => is_marked) <= splits_left / rounds_in_reserve { return marks }

  // A high moment may never settle, as in a noisy tail, so the lower ones get their splits first.
  next = @trusted_degree(pieces).map(trusted => trusted + 1) else 0
  if next < degree { @doubtful_up_to(next, pieces) } else { marks }
}

fn Survey.doubtful_up_to(self, degree: Size, pieces: [Piece]) -> List<Bool> {
  errors =
    pieces.map(piece => if piece.span.can_split() { @curable_error(piece, degree) } else { 0.0 })

  is_done = errors.sum() <= error_goal
  errors.map(error => not is_done and error > error_goal / F64(pieces.size))
}

// Returns the degree that could be reported if splitting stopped now. A piece that misses the goal
// all by itself may hold a jump, and be much farther off than its opinions say.
fn Survey.trusted_degree(self, pieces: [Piece]) -> Size? {
  var degree = try @settled_degree(pieces, _ => true)
  for piece in pieces {
    while piece.span.can_split() and @curable_error(piece, degree) > error_goal {
      degree = try Size.of(degree - 1)
    }
  }

  degree
}

fn Survey.conclude(self, pieces: [Piece]) -> (Sample, Target) {
  degree = @trusted_degree(pieces) else fail Problem.not_integrable
  (Sample.of_points(pieces.flat_map(piece => piece.fine)), @target.up_to(degree))
}
