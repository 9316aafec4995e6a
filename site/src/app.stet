import widgets/tooltips { Tooltips }
import ./geometry
import ./map/picture { Picture }
import ./report/hazards { Hazards }
import ./report/ladder { Ladder }
import ./report/schedule { Schedule }
import ./report/verdict { Verdict }
import ./state/board
import ./state/focus { Role }
import ./state/planning

view Page() {
  <div class="page dark">
    <header class="masthead">
      <hgroup>
        <h1>"Two Cables Apart"</h1>
        <p>"Cross the sea twice, so that no one accident cuts both cables."</p>
      </hgroup>
    </header>
    <main>
      <div class="chart-room">
        <svg
          id="chart"
          viewBox="0 0 {geometry.width} {geometry.height}"
          role="img"
          aria-label={board.sea.name}
        >
          <Picture/>
        </svg>
      </div>
      <aside><Verdict/><Ladder/><Hazards/></aside>
      if planning.shown is some(pair) {
        <div class="schedules">
          for role in Role.all { <Schedule pair={pair} role={role}/> }
        </div>
      }
    </main>
    <Tooltips/>
  </div>
}
