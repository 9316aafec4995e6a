// A main route and its backup, judged against the chart. The search only proposes paths, and all
// that the page shows comes through `judge`.
import ./cable { Dollars }
import ./chart { Chart, End, Hazard }
import ./grid { Square }
import ./route { Route, passes, tip }
import ./separation { Gap, OwnSpan, Span, clearance_km_squared, is_offshore }
import ./step

pub data Proposal { first: List<Square>, second: List<Square> }

// Which of the two routes a hazard touches.
pub type Exposure = neither | main | backup | both

pub type Pair {
  pub readonly main: Route,
  pub readonly backup: Route,
  // There's one for each of the chart's hazards, in the chart's order.
  pub readonly exposures: List<Exposure>,
  // The gap holds all the way if either route stays inside the approaches, and otherwise offshore.
  pub readonly span: OwnSpan,
  pub readonly gap: Gap,
}
  claim @main.cost() <= @backup.cost()

spec fn Pair.cost(self) -> Dollars { @main.cost() + @backup.cost() }

pub fn Pair.price(self) -> Dollars {
  claim result == @cost()

  @main.price() + @backup.price()
}

spec fn Pair.shares(self) -> Int { @exposures.count(it => it == :both) }

pub fn Pair.shared_count(self) -> Int {
  claim result == @shares()

  @exposures.count(it => it == :both)
}

pub fn Pair.is_independent(self) -> Bool {
  // So the choice of a pair, which goes by the count, agrees with the verdict on it.
  claim result == (@shared_count() == 0)

  not @exposures.has(:both)
}

// Whether the routes are at least this far apart everywhere in the pair's span.
pub fn Pair.keeps(self, km: u8) -> Bool { @gap.km_squared() >= Int(km) * km }

// How close the routes come at one end, in whole kilometers.
pub fn Pair.km_apart_at(self, sea: Chart, end: End) -> Int {
  // It's never more than the least distance, and less only by rounding.
  claim result >= 0 and every a: Square {
    every b: Square {
      if passes(@main.path, a) and passes(@backup.path, b) and Span.near(end).covers(sea, a, b) {
        result * result <= clearance_km_squared(a, b)
      }
    }
  }

  claim any a: Square {
    any b: Square {
      passes(@main.path, a)
        and passes(@backup.path, b)
        and Span.near(end).covers(sea, a, b)
        and clearance_km_squared(a, b) < (result + 1) * (result + 1)
    }
  }

  gap = separation.gap_in(sea, :near(end), @main.touched, @backup.touched)
    else panic("a route's landing is inside its own circle")
  gap.whole_km()
}

// How close an offshore square of either route comes to any square of the other, in whole
// kilometers. Returns none unless that's less than the pair's own gap.
pub fn Pair.km_apart_at_edge(self, sea: Chart) -> Int? {
  spec least = result else @gap.whole_km()
  claim every a: Square {
    every b: Square {
      if passes(@main.path, a) and passes(@backup.path, b) and Span.edge.covers(sea, a, b) {
        least * least <= clearance_km_squared(a, b)
      }
    }
  }

  claim if result is some(km) {
    0 <= km < @gap.whole_km() and any a: Square {
      any b: Square {
        passes(@main.path, a)
          and passes(@backup.path, b)
          and Span.edge.covers(sea, a, b)
          and clearance_km_squared(a, b) < (km + 1) * (km + 1)
      }
    }
  }

  edge = try separation.gap_in(sea, :edge, @main.touched, @backup.touched)
  if edge.whole_km() < @gap.whole_km() { edge.whole_km() } else { none }
}

pub spec fn cuts(hazard: Hazard, path: [Square]) -> Bool {
  any square: Square { hazard.area.has(square) and passes(path, square) }
}

spec fn may_be_laid(sea: Chart, path: [Square]) -> Bool {
  route.joins_landings(sea, path) and route.stays_off_forbidden_ground(sea, path)
}

// The cables share a landing only at an end that has no other.
spec fn land_apart(sea: Chart, first: [Square], second: [Square]) -> Bool {
  every end: End {
    sea.landing(end.second()) is none or tip(first, end) != tip(second, end)
  }
}

pub spec fn may_both_be_laid(sea: Chart, proposal: Proposal) -> Bool {
  may_be_laid(sea, proposal.first)
    and may_be_laid(sea, proposal.second)
    and land_apart(sea, proposal.first, proposal.second)
}

pub spec fn passes_in(sea: Chart, span: OwnSpan, path: [Square], square: Square) -> Bool {
  passes(path, square) and (span == :all_the_way or is_offshore(sea, square))
}

spec fn goes_offshore(sea: Chart, path: [Square]) -> Bool {
  any square: Square { passes_in(sea, :offshore, path, square) }
}

pub spec fn span_of(sea: Chart, main: [Square], backup: [Square]) -> OwnSpan {
  if goes_offshore(sea, main) and goes_offshore(sea, backup) { :offshore } else { :all_the_way }
}

pub spec fn stay_apart(
  sea: Chart,
  span: OwnSpan,
  main: [Square],
  backup: [Square],
  km_squared: Int,
) -> Bool {
  every a: Square {
    every b: Square {
      if passes_in(sea, span, main, a) and passes_in(sea, span, backup, b) {
        km_squared <= clearance_km_squared(a, b)
      }
    }
  }
}

// All that the page promises about a pair, in terms of the two lines that it draws.
pub spec fn is_true_to(pair: Pair, sea: Chart) -> Bool {
  (main, backup) = (pair.main.path, pair.backup.path)
  may_be_laid(sea, main)
    and may_be_laid(sea, backup)
    and land_apart(sea, main, backup)
    and route.names_its_landings(pair.main, sea)
    and route.names_its_landings(pair.backup, sea)
    and route.follow_the_ground(pair.main.sections, sea, main)
    and route.follow_the_ground(pair.backup.sections, sea, backup)
    and pair.exposures.size == sea.hazards.size
    and (every i, hazard in sea.hazards {
      (pair.exposures[i] is :main | :both) == cuts(hazard, main)
        and (pair.exposures[i] is :backup | :both) == cuts(hazard, backup)
    })
    and is_narrowest(pair.span, pair.gap, sea, main, backup)
}

spec fn is_narrowest(
  span: OwnSpan,
  gap: Gap,
  sea: Chart,
  main: [Square],
  backup: [Square],
) -> Bool {
  span == span_of(sea, main, backup)
    and passes_in(sea, span, main, gap.main)
    and passes_in(sea, span, backup, gap.backup)
    and stay_apart(sea, span, main, backup, clearance_km_squared(gap.main, gap.backup))
}

spec fn runs_along(pair: Pair, proposal: Proposal) -> Bool {
  (pair.main.path == proposal.first and pair.backup.path == proposal.second)
    or (pair.main.path == proposal.second and pair.backup.path == proposal.first)
}

// Returns none unless both paths may be laid, and between them use every landing. The cheaper one
// becomes the main route.
pub fn judge(sea: Chart, proposal: Proposal) -> Pair? {
  claim (result is not none) == may_both_be_laid(sea, proposal)
  claim if result is some(pair) { is_true_to(pair, sea) and runs_along(pair, proposal) }

  // No one accident cuts both routes of a pair that's called independent, and every such pair is.
  claim if result is some(pair) {
    pair.is_independent() == (every hazard in sea.hazards {
      not (cuts(hazard, pair.main.path) and cuts(hazard, pair.backup.path))
    })
  }

  first = try route.lay(sea, proposal.first)
  second = try route.lay(sea, proposal.second)
  if sea.second_start is not none and first.from.square == second.from.square { return none }
  if sea.second_finish is not none and first.to.square == second.to.square { return none }
  if second.price() < first.price() { join(sea, second, first) } else { join(sea, first, second) }
}

fn join(sea: Chart, take main: Route, take backup: Route) -> Pair {
  proved require may_be_laid(sea, main.path) and may_be_laid(sea, backup.path)
  proved require land_apart(sea, main.path, backup.path)
  proved require route.names_its_landings(main, sea) and route.names_its_landings(backup, sea)
  proved require route.follow_the_ground(main.sections, sea, main.path)
  proved require route.follow_the_ground(backup.sections, sea, backup.path)
  proved require main.cost() <= backup.cost()
  claim is_true_to(result, sea)
  claim result.main.path == main.path and result.backup.path == backup.path
  claim result.is_independent()
    == (every hazard in sea.hazards { not (cuts(hazard, main.path) and cuts(hazard, backup.path)) })

  exposures = sea.hazards.map(hazard => exposure(touches(hazard, main), touches(hazard, backup)))
  (span, gap) = measure_gap(sea, main, backup)
  Pair { main, backup, exposures, span, gap }
}

fn measure_gap(sea: Chart, main: Route, backup: Route) -> (OwnSpan, Gap) {
  claim is_narrowest(result.0, result.1, sea, main.path, backup.path)

  offshore = separation.gap_in(sea, :offshore, main.touched, backup.touched)
  if offshore is some(gap) { return (:offshore, gap) }
  whole = separation.gap_in(sea, :all_the_way, main.touched, backup.touched)
    else panic("a route touches its landings")
  (:all_the_way, whole)
}

pub fn touches(hazard: Hazard, laid: Route) -> Bool {
  claim result == cuts(hazard, laid.path)

  for square in laid.touched {
    if hazard.area.has(square) { return true }
  }

  false
}

spec fn stays_out_of(hazard: Hazard, from: Square, to: Square) -> Bool {
  every square: Square {
    not (hazard.area.has(square) and step.enters(from, to, square))
  }
}

// Such a route has no length in the hazard, and so no section there.
pub fn touches_only_at_corners(hazard: Hazard, laid: Route) -> Bool {
  require every i in 1..laid.path.size { step.is_step(laid.path[i - 1], laid.path[i]) }
  claim result
    == (cuts(hazard, laid.path)
      and every i in 1..laid.path.size { stays_out_of(hazard, laid.path[i - 1], laid.path[i]) })

  for i in 1..laid.path.size {
    invariant every j in 1..i { stays_out_of(hazard, laid.path[j - 1], laid.path[j]) }

    for square in step.entered(laid.path[i - 1], laid.path[i]) {
      if hazard.area.has(square) { return false }
    }
  }

  touches(hazard, laid)
}

table exposure(touches_main: Bool, touches_backup: Bool) -> Exposure {
  true  | true  => :both
  true  | false => :main
  false | true  => :backup
  false | false => :neither
}

pub fn judge_all(sea: Chart, proposals: [Proposal]) -> List<Pair> {
  claim every pair in result { is_true_to(pair, sea) }

  // None that may be laid is left out.
  claim every proposal in proposals {
    if may_both_be_laid(sea, proposal) {
      any pair in result { runs_along(pair, proposal) }
    }
  }

  claim every pair in result {
    any proposal in proposals { runs_along(pair, proposal) }
  }

  proposals.filter_map(proposal => judge(sea, proposal))
}

// No saving is worth a shared hazard, so the price only decides between pairs that share as few.
pub spec fn beats(a: Pair, b: Pair) -> Bool {
  a.shares() < b.shares() or (a.shares() == b.shares() and a.cost() < b.cost())
}

pub fn Pair.is_better_than(self, other: Pair) -> Bool {
  claim result == beats(self, other)

  (@shared_count(), @price()) < (other.shared_count(), other.price())
}

// The position of the best pair that stays this far apart.
pub fn best(pairs: [Pair], km: u8) -> Size? {
  claim (result is none) == (every pair in pairs { not pair.keeps(km) })
  claim if result is some(at) {
    at < pairs.size and pairs[at].keeps(km) and every pair in pairs {
      if pair.keeps(km) { not beats(pair, pairs[at]) }
    }
  }

  // An independent pair is never passed over for one that isn't.
  claim if result is some(at) {
    every pair in pairs {
      if pair.keeps(km) and pair.is_independent() { pairs[at].is_independent() }
    }
  }

  var found: Size? = none
  for i, pair in pairs {
    if not pair.keeps(km) { continue }
    if found is some(at) and not pair.is_better_than(pairs[at]) { continue }
    found = i
  }

  found
}
