import ./rehearsal
import ./views/briefing { Briefing }
import ./views/crowd_chart { CrowdChart }
import ./views/decisions { Decisions }
import ./views/desk_tabs { DeskTabs }
import ./views/map { CourseMap }
import ./views/tally { TallyStrip }
import ./views/top_bar { TopBar }

view Page() {
  <div class="app dark">
    <TopBar/>
    <main class="console">
      <div class="course">
        <TallyStrip/>
        <CourseMap/>
        <CrowdChart/>
      </div>
      <aside class="desk">
        if rehearsal.has_begun { <Decisions/> } else { <Briefing/> }
        <DeskTabs/>
      </aside>
    </main>
  </div>
}
