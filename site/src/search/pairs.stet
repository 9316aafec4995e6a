// Seeks a good pair of routes for each separation. Finding the very best is a hard problem, so this
// starts from a spread of first routes and from the last separation's pair, finds each route's best
// partner, and then has the best pairs take turns to give way. It only proposes, and rules/pair
// decides what may be shown.
import ../rules/cable { Dollars }
import ../rules/chart { Chart, Hazard, Station }
import ../rules/offer { separations }
import ../rules/pair { Pair, Proposal }
import ../rules/route { Route }
import ../rules/separation { OwnSpan }
import ./network { Network }
import ./tolls

const gates: List<F64> = [-24.0, -16.0, -8.0, 0.0, 8.0, 16.0, 24.0]
const pairs_to_refine = 3
const most_turns = 3

// The first push on a pair is about the price of a square of cable. Each round doubles it.
const first_push = 100_000
const rounds_of_pushing = 6
const rounds_that_heed_hazards = 4

pub data Findings {
  proposals: List<Proposal> = [],
  // The positions of the hazards that every possible route touches, between any two landings.
  unavoidable: List<Size> = [],
  // The landings that have no way to the other end. If there are any, nothing is proposed.
  cut_off: List<Station> = [],
}

// The ways from one landing to one at the other end. There's at least one.
data Crossing {
  from: Station,
  to: Station,
  network: Network,
  cheapest: Route,
  // The positions of the hazards that some of these ways miss.
  avoidable: List<Size>,
}

// One way of pairing the landings, which gives each cable a crossing. If the cables share both of
// their landings, there's just one. The span is where the search keeps the two apart.
type Search { sea: read Chart, crossings: List<Crossing>, span: OwnSpan }

pub fn seek(sea: Chart) -> Findings {
  crossings = list_crossings(sea)
  cut_off = Station.all.filter(station => {
    sea.landing(station) is not none and not crossings.any(it => it.serves(station))
  })

  if not cut_off.is_empty() { return Findings { cut_off } }

  var findings = Findings {}, found = List<Pair>()
  for i in 0..sea.hazards.size {
    if not crossings.any(it => it.avoidable.has(i)) { findings.unavoidable.push(i) }
  }

  for pairing in pairings(sea, crossings) {
    for span in spans(sea) {
      found.append(Search { sea, crossings: pairing, span }.pairs())
    }
  }

  for km in separations {
    best = found[pair.best(found, km) else continue]
    proposal = Proposal { first: best.main.path, second: best.backup.path }
    if not findings.proposals.has(proposal) { findings.proposals.push(proposal) }
  }

  findings
}

fn list_crossings(sea: Chart) -> List<Crossing> {
  prices = Network(sea)
  var crossings = List<Crossing>()
  for from in [Station.start, Station.second_start] {
    for to in [Station.finish, Station.second_finish] {
      crossings.push(Crossing.of(sea, prices, from, to) else continue)
    }
  }

  crossings
}

// Returns none unless the chart has both landings, each on its own shore, and a way between them.
fn Crossing.of(sea: Chart, prices: Network, from: Station, to: Station) -> Crossing? {
  (start, finish) = (try sea.square_of(from), try sea.square_of(to))
  if not sea.has_room(from, start) or not sea.has_room(to, finish) { return none }
  ways = prices.between(start, finish)
  cheapest = try route.lay(sea, try ways.cheapest(network.no_tolls()))
  var avoidable = List<Size>()
  for i, hazard in sea.hazards {
    is_missed = not pair.touches(hazard, cheapest)
    if is_missed or ways.cheapest(tolls.closing(hazard.area)) is not none { avoidable.push(i) }
  }

  Crossing { from, to, network: ways, cheapest, avoidable }
}

fn Crossing.serves(self, station: Station) -> Bool { station == @from or station == @to }

// Each way of giving the two cables crossings that leave out no landing.
fn pairings(sea: Chart, crossings: [Crossing]) -> List<List<Crossing>> {
  if not sea.has_second_landing() { return [crossings] }
  stations = Station.all.filter(it => sea.landing(it) is not none)
  var found = List<List<Crossing>>()
  for i, first in crossings {
    for second in crossings[i + 1..] {
      if stations.all(it => first.serves(it) or second.serves(it)) { found.push([first, second]) }
    }
  }

  found
}

// A route can stay inside the approach circles only if they overlap. Its partner then has to keep
// away all the way, which it can't if they share a landing.
fn spans(sea: Chart) -> List<OwnSpan> {
  shares_a_landing = sea.second_start is none or sea.second_finish is none
  if shares_a_landing or not separation.approaches_overlap(sea) { return [:offshore] }
  [:offshore, :all_the_way]
}

fn Search.pairs(self) -> List<Pair> {
  seeds = @crossings.flat_map(crossing => @seeds(crossing))
  var found = List<Pair>()
  for km in separations {
    var pairs = seeds.filter_map(seed => @complete(seed, km))

    // A route that suited a narrower separation often suits this one too.
    if pair.best(found, km - min(km, 10)) is some(at) {
      pairs.append(@keep_each(found[at], km))
      pairs.append(@widen(found[at], km))
    }

    pairs.sort_with((a, b) => a.is_better_than(b))
    pairs.truncate(pairs_to_refine)
    for candidate in take pairs { found.push(@refine(candidate, km)) }
  }

  found
}

// First routes that differ in useful ways: the cheapest, the safest, some that have moved aside to
// leave room, and one through each lane of the sea.
fn Search.seeds(self, crossing: Crossing) -> List<Route> {
  cheapest = crossing.cheapest
  avoidable = crossing.avoidable.map(i => @sea.hazards[i])
  var steers: List<List<Dollars>> = [tolls.avoiding(network.no_tolls(), avoidable)]
  for km in [5, 15, 25] {
    steers.push(tolls.keeping_away(@sea, :offshore, cheapest.touched, u8(km)))
  }

  for aside in gates {
    steers.push(tolls.through_gate(cheapest.from.square, cheapest.to.square, aside))
  }

  for hazard in @hazards_on(cheapest, crossing) { steers.push(tolls.closing(hazard.area)) }

  var seeds: List<Route> = [cheapest]
  for steer in steers {
    seed = @route(crossing, steer) else continue
    if not seeds.any(it => it.path == seed.path) { seeds.push(seed) }
  }

  seeds
}

// In a narrow channel, neither route leaves room for a partner until both have moved to its sides.
// Routes that cross can't be pushed apart, so if this pair won't part, two copies of a route may.
fn Search.widen(self, narrower: Pair, km: u8) -> List<Pair> {
  (main, backup) = (narrower.main, narrower.backup)
  for routes in [[main, backup], [main, main], [backup, backup]] {
    found = @push_apart(routes, km, narrower.shared_count())
    if not found.is_empty() { return found }
  }

  []
}

// Pushes each route in turn away from everywhere that the other has been, harder and harder, until
// one has a partner that shares no more than `most_shared` hazards with it. The last rounds ignore
// hazards, since a pair that shares one is better than none.
fn Search.push_apart(self, first_routes: [Route; 2], km: u8, most_shared: Int) -> List<Pair> {
  var routes = first_routes, pushes = [network.no_tolls(), network.no_tolls()], found = List<Pair>()
  for round in 0..rounds_of_pushing {
    for moving in 0..2 {
      other = routes[1 - moving]
      crossing = @crossing_beside(other)
      tolls.push_away(edit pushes[moving], @sea, @span, other.touched, km, first_push << round)
      hazards: List<Hazard> = if round < rounds_that_heed_hazards {
        @hazards_on(other, crossing)
      } else {
        []
      }

      routes[moving] = @route(crossing, tolls.avoiding(pushes[moving], hazards))
        else panic("a push closes no square")
      found.push(@complete(routes[moving], km) else continue)
    }

    if found.any(it => it.shared_count() <= most_shared) { break }
  }

  found
}

// Lays each route again to suit the other, for as long as that improves the pair.
fn Search.refine(self, take first_try: Pair, km: u8) -> Pair {
  var best = first_try
  for _ in 0..most_turns {
    tries = @keep_each(best, km)
    at = pair.best(tries, km) else break
    if not tries[at].is_better_than(best) { break }
    best = tries[at]
  }

  best
}

// Keeps each of a pair's routes in turn, and finds it a new partner.
fn Search.keep_each(self, both: Pair, km: u8) -> List<Pair> {
  [@complete(both.backup, km), @complete(both.main, km)].filter_map(it => it)
}

// Pairs a route with a partner that stays `km` away, and keeps out of its hazards if it can.
fn Search.complete(self, fixed: Route, km: u8) -> Pair? {
  apart = tolls.keeping_away(@sea, @span, fixed.touched, km)
  crossing = @crossing_beside(fixed)
  hazards = @hazards_on(fixed, crossing)
  var partner = try @route(crossing, tolls.avoiding(apart, hazards))

  // Once a hazard has to be shared, it's a waste to pay for crossing less of it.
  avoided = hazards.filter(hazard => not pair.touches(hazard, partner))
  if avoided.size < hazards.size {
    partner = try @route(crossing, tolls.avoiding(apart, avoided))
  }

  pair.judge(@sea, Proposal { first: fixed.path, second: partner.path })
}

// The crossing that's left for a route's partner.
fn Search.crossing_beside(self, laid: Route) -> read Crossing {
  first = @crossings[0].cheapest
  if laid.from == first.from and laid.to == first.to {
    @crossings[@crossings.size - 1]
  } else {
    @crossings[0]
  }
}

// The hazards that a route touches, and that some way over a crossing misses.
fn Search.hazards_on(self, laid: Route, crossing: Crossing) -> List<Hazard> {
  crossing.avoidable.filter(i => pair.touches(@sea.hazards[i], laid)).map(i => @sea.hazards[i])
}

fn Search.route(self, crossing: Crossing, steer: [Dollars]) -> Route? {
  route.lay(@sea, try crossing.network.cheapest(steer))
}
