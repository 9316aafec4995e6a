import ./geometry
import ./map/seabed { Seabed }
import ./seas/examples

var sea = examples.marrow_sea()

view Page() {
  <main>
    <h1>"Two Cables Apart"</h1>
    <svg viewBox="0 0 {geometry.width} {geometry.height}" role="img" aria-label={@sea.name}>
      <Seabed sea={@sea}/>
    </svg>
  </main>
}
