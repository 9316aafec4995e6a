import widgets/toasts { ToastList }
import widgets/tooltips { Tooltips }
import ./controls/commands
import ./controls/masthead { Masthead }
import ./controls/notices { Notices }
import ./controls/toolbar { Toolbar }
import ./controls/unit_switch { UnitSwitch }
import ./map/accident { Bulletin }
import ./map/key { Key }
import ./map/surface { Surface }
import ./report/hazards { Hazards }
import ./report/ladder { Ladder }
import ./report/schedule { Schedule }
import ./report/verdict { Verdict }
import ./state/focus { Role }
import ./state/planning

view Page() {
  <div class="page dark" on.keydown={commands.press(event)}>
    <Masthead/>
    <Notices/>
    <main>
      <div class="chart-room">
        <Toolbar/>
        <div id="stage"><Surface/><Bulletin/></div>
        <Key/>
      </div>
      <aside><Verdict/><Ladder/><Hazards/></aside>
      <UnitSwitch/>
      <div class="schedules">
        for role in Role.all { <Schedule role={role}/> }
      </div>
    </main>
    <Tooltips/>
    <ToastList/>
  </div>
}
