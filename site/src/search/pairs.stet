// Seeks a good pair of routes for each separation. Finding the very best is a hard problem, so this
// starts from a spread of first routes and from the last separation's pair, finds each route's best
// partner, and then has the best pairs take turns to give way. It only proposes, and rules/pair
// decides what may be shown.
import ../rules/cable { Dollars }
import ../rules/chart { Chart, Hazard }
import ../rules/offer { separations }
import ../rules/pair { Pair, Proposal }
import ../rules/route { Route }
import ./network { Network }
import ./tolls

const gates: List<F64> = [-24.0, -16.0, -8.0, 0.0, 8.0, 16.0, 24.0]
const pairs_to_refine = 3
const most_turns = 3

// The first push on a pair is about the price of a square of cable. Each round doubles it.
const first_push = 100_000
const rounds_of_pushing = 6
const rounds_that_heed_hazards = 4

pub data Findings {
  proposals: List<Proposal> = [],
  // The positions of the hazards that every possible route touches.
  unavoidable: List<Size> = [],
}

type Search { sea: Chart, network: Network, avoidable: List<Hazard> = [] }

pub fn seek(sea: Chart) -> Findings {
  var search = Search { sea, network: Network(sea) }, findings = Findings {}
  cheapest = search.route(network.no_tolls()) else return findings
  for i, hazard in sea.hazards {
    if search.network.cheapest(tolls.closing(hazard.area)) is none {
      findings.unavoidable.push(i)
    } else {
      search.avoidable.push(hazard)
    }
  }

  found = search.pairs_around(cheapest)
  for km in separations {
    best = found[pair.best(found, km) else continue]
    proposal = Proposal { first: best.main.path, second: best.backup.path }
    if not findings.proposals.has(proposal) { findings.proposals.push(proposal) }
  }

  findings
}

fn Search.pairs_around(self, cheapest: Route) -> List<Pair> {
  seeds = @seeds(cheapest)
  var found = List<Pair>()
  for km in separations {
    var pairs = seeds.filter_map(seed => @complete(seed, km))

    // A route that suited a narrower separation often suits this one too.
    if pair.best(found, km - min(km, 10)) is some(at) {
      pairs.append(@keep_each(found[at], km))
      pairs.append(@widen(found[at], km))
    }

    pairs.sort_with((a, b) => a.is_better_than(b))
    pairs.truncate(pairs_to_refine)
    for candidate in take pairs { found.push(@refine(candidate, km)) }
  }

  found
}

// First routes that differ in useful ways: the cheapest, the safest, some that have moved aside to
// leave room, and one through each lane of the sea.
fn Search.seeds(self, cheapest: Route) -> List<Route> {
  var steers: List<List<Dollars>> = [tolls.avoiding(network.no_tolls(), @avoidable)]
  for km in [5, 15, 25] {
    steers.push(tolls.keeping_away(@sea, cheapest.touched, u8(km)))
  }

  for aside in gates { steers.push(tolls.through_gate(@sea, aside)) }
  for hazard in @hazards_on(cheapest) { steers.push(tolls.closing(hazard.area)) }

  var seeds: List<Route> = [cheapest]
  for steer in steers {
    seed = @route(steer) else continue
    if not seeds.any(it => it.path == seed.path) { seeds.push(seed) }
  }

  seeds
}

// In a narrow channel, neither route leaves room for a partner until both have moved to its sides.
// Routes that cross can't be pushed apart, so if this pair won't part, two copies of a route may.
fn Search.widen(self, narrower: Pair, km: u8) -> List<Pair> {
  (main, backup) = (narrower.main, narrower.backup)
  for routes in [[main, backup], [main, main], [backup, backup]] {
    found = @push_apart(routes, km, narrower.shared_count())
    if not found.is_empty() { return found }
  }

  []
}

// Pushes each route in turn away from everywhere that the other has been, harder and harder, until
// one has a partner that shares no more than `most_shared` hazards with it. The last rounds ignore
// hazards, since a pair that shares one is better than none.
fn Search.push_apart(self, first_routes: [Route; 2], km: u8, most_shared: Int) -> List<Pair> {
  var routes = first_routes, pushes = [network.no_tolls(), network.no_tolls()], found = List<Pair>()
  for round in 0..rounds_of_pushing {
    for moving in 0..2 {
      other = routes[1 - moving]
      tolls.push_away(edit pushes[moving], @sea, other.touched, km, first_push << round)
      hazards: List<Hazard> = if round < rounds_that_heed_hazards { @hazards_on(other) } else { [] }
      routes[moving] =
        @route(tolls.avoiding(pushes[moving], hazards)) else panic("a push closes no square")
      found.push(@complete(routes[moving], km) else continue)
    }

    if found.any(it => it.shared_count() <= most_shared) { break }
  }

  found
}

// Lays each route again to suit the other, for as long as that improves the pair.
fn Search.refine(self, take first_try: Pair, km: u8) -> Pair {
  var best = first_try
  for _ in 0..most_turns {
    tries = @keep_each(best, km)
    at = pair.best(tries, km) else break
    if not tries[at].is_better_than(best) { break }
    best = tries[at]
  }

  best
}

// Keeps each of a pair's routes in turn, and finds it a new partner.
fn Search.keep_each(self, both: Pair, km: u8) -> List<Pair> {
  [@complete(both.backup, km), @complete(both.main, km)].filter_map(it => it)
}

// Pairs a route with a partner that stays `km` away, and keeps out of its hazards if it can.
fn Search.complete(self, fixed: Route, km: u8) -> Pair? {
  apart = tolls.keeping_away(@sea, fixed.touched, km)
  hazards = @hazards_on(fixed)
  var partner = try @route(tolls.avoiding(apart, hazards))

  // Once a hazard has to be shared, it's a waste to pay for crossing less of it.
  avoided = hazards.filter(hazard => not pair.touches(hazard, partner))
  if avoided.size < hazards.size { partner = try @route(tolls.avoiding(apart, avoided)) }
  pair.judge(@sea, Proposal { first: fixed.path, second: partner.path })
}

fn Search.hazards_on(self, laid: Route) -> List<Hazard> {
  @avoidable.filter(hazard => pair.touches(hazard, laid))
}

fn Search.route(self, steer: [Dollars]) -> Route? { route.lay(@sea, try @network.cheapest(steer)) }
