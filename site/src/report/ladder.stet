// The separations to choose from, and what each would cost.
import icons { Icon }
import ../rules/cable { Dollars }
import ../rules/offer { Offer }
import ../rules/pair { Pair }
import ../state/planning
import ../wording

pub view Ladder() {
  live prices = planning.offers.filter_map(offer => offer.pair?.price())

  <section>
    <fieldset>
      <legend><h2>"What more separation would cost"</h2></legend>
      for offer in planning.offers {
        <Rung offer={offer} least={@prices.min() else 0} most={@prices.max() else 0}/>
      }
    </fieldset>
  </section>
}

// Its bar shows where its price is between the least and the most.
view Rung(offer: Offer, least: Dollars, most: Dollars) {
  live name: Text = if offer.km == 0 { "Any gap" } else { "{offer.km} km" }

  <label
    class="rung"
    on.pointerenter={planning.preview(offer.km)}
    on.pointerleave={planning.preview(none)}
  >
    <input
      type="radio"
      name="separation"
      checked={planning.wanted_km == offer.km}
      on.change={planning.want(offer.km)}
    />
    <span class="name">{@name}</span>
    if offer.pair is some(pair) {
      <span class="track">
        <span
          class="bar"
          style.width="{4 + 96 * (pair.price() - least) / max(most - least, 1)}%"
        ></span>
      </span>
      <span class="price">{price_text(offer.km, pair)}</span>
      <Standing pair={pair}/>
    } else {
      <span class="price missing">
        if planning.is_seeking { "seeking…" } else { "no pair found" }
      </span>
    }
  </label>
}

// The pair on the chart has its whole price, and the others have their differences from it.
fn price_text(km: u8, pair: Pair) -> Text {
  shown = planning.shown else return ""
  if km == planning.shown_km {
    wording.dollars(pair.price())
  } else {
    wording.difference(pair.price() - shown.price())
  }
}

view Standing(pair: Pair) {
  live words: Text = if pair.is_independent() {
    "Independent"
  } else {
    "Shares {pair.shared_count().with_noun("hazard", "hazards")}"
  }

  <span
    class="standing"
    class.shares={not pair.is_independent()}
    role="img"
    aria-label={@words}
    data-tip={@words}
  >
    if pair.is_independent() {
      <Icon name={icons.shield_check}/>
    } else {
      <Icon name={icons.triangle_alert}/>
    }
  </span>
}
