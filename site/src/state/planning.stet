// Keeps the search going, and chooses the pair to show.
import storage
import worker
import ../rules/chart { Chart, Station }
import ../rules/offer
import ../rules/pair { Pair, Proposal }
import ../search/pairs { Findings }
import ./board

var findings = Findings {}
var searched: Chart? = none
var preview_km: u8? = none

live saved_km = storage.slot("separation", u8(20))

pub live wanted_km: u8 = @saved_km.value
pub live is_seeking = @searched != board.sea

// The findings may be for a chart that has since been painted on. They're judged against the one
// that's on the screen, so even then nothing false is shown.
pub live offers = offer.judge(board.sea, @findings.proposals)

live shown_offer = offer.choose(@offers, @wanted_km)
pub live shown: Pair? = @shown_offer?.pair
pub live shown_km: u8? = @shown_offer?.km

// No claim follows a pair from the rules into a var, so page tests try this after every event.
tested claim if @shown is some(it) {
  pair.judge(board.sea, Proposal { first: it.main.path, second: it.backup.path }) == it
}

// Another pair, which is sketched on the chart while the pointer is on its price.
pub live previewed: Pair? =
  @offers.first_where(it => it.km == @preview_km and it.km != @shown_km)?.pair

pub live widest_independent_km: u8? =
  @offers.last_where(it => it.pair?.is_independent() == true)?.km

pub live unavoidable: List<Size> = if @is_seeking { [] } else { @findings.unavoidable }
pub live cut_off: List<Station> = if @is_seeking { [] } else { @findings.cut_off }

pub fn want(km: u8) { @saved_km.set(km) }

pub fn preview(km: u8?) { @preview_km = km }

// A search isn't stopped by a change, so that routes keep arriving during a long stroke.
task keep_seeking {
  loop {
    await until @is_seeking
    sea = board.sea
    @findings = await worker.run(() => pairs.seek(sea)) else pairs.seek(sea)
    @searched = sea
  }
}
