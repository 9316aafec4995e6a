// The best pair for each separation, and which of them the page shows.
import ./pair { Pair, Proposal, beats, cuts, is_true_to }
import ./twins { Joined, are_twins }

// The separations that the page offers, in kilometers.
pub const separations: List<u8> = [0, 10, 20, 30, 40, 50, 60]

// The best pair for one of the separations, if any was found.
pub data Offer { key km: u8, pair: Pair? }

spec fn is_best_of(offer: Offer, pairs: [Pair]) -> Bool {
  chosen = offer.pair else return every other in pairs { not other.keeps(offer.km) }
  chosen.keeps(offer.km)
    and (any other in pairs { identical(other, chosen) })
    and every other in pairs {
      if other.keeps(offer.km) { not beats(other, chosen) }
    }
}

pub fn list(pairs: [Pair]) -> List<Offer> {
  claim result.size == separations.size
  claim every i, offer in result { offer.km == separations[i] and is_best_of(offer, pairs) }

  // Asking for less never leaves the planner without a pair, or with a worse one.
  claim every wide in result {
    every narrow in result {
      if narrow.km <= wide.km and wide.pair is some(far) {
        narrow.pair is some(near) and not beats(far, near)
      }
    }
  }

  separations.map(km => Offer { km, pair: pair.best(pairs, km).map(at => pairs[at]) })
}

// All that the page shows of any pair comes from here.
pub fn judge(sea: Joined, proposals: [Proposal]) -> List<Offer> {
  claim result.size == separations.size
  claim every i, offer in result { offer.km == separations[i] }
  claim every offer in result {
    if offer.pair is some(found) { is_true_to(found, sea) and found.keeps(offer.km) }
  }

  // A pair is never called independent if both routes touch hazards of the same kind and name.
  claim every offer in result {
    if offer.pair is some(found) and found.is_independent() {
      every a in sea.hazards {
        every b in sea.hazards {
          not (are_twins(a, b) and cuts(a, found.main.path) and cuts(b, found.backup.path))
        }
      }
    }
  }

  // There's a pair to show as long as one proposal may be laid.
  claim (result[0].pair is not none)
    == (any proposal in proposals { pair.may_both_be_laid(sea, proposal) })

  // No proposal is passed over for a worse one.
  claim every proposal in proposals {
    if pair.judge(sea, proposal) returns some(other) {
      every offer in result {
        if other.keeps(offer.km) { offer.pair is some(found) and not beats(other, found) }
      }
    }
  }

  list(pair.judge_all(sea, proposals))
}

// The offer at the separation that's wanted, or else at the widest that has a pair.
pub fn choose(offers: [Offer], wanted_km: u8) -> Offer? {
  require every later in 0..offers.size {
    every earlier in 0..later { offers[earlier].km < offers[later].km }
  }

  claim (result is none) == (every offer in offers { offer.km > wanted_km or offer.pair is none })
  claim if result is some(chosen) {
    (any offer in offers { identical(offer, chosen) })
      and chosen.km <= wanted_km
      and chosen.pair is not none
      and every offer in offers {
        if chosen.km < offer.km <= wanted_km { offer.pair is none }
      }
  }

  offers.last_where(it => it.km <= wanted_km and it.pair is not none)
}
