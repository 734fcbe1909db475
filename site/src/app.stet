import ./views/crowd_chart { CrowdChart }
import ./views/map { CourseMap }
import ./views/tally { TallyStrip }
import ./views/top_bar { TopBar }
import ./views/water_panel { WaterPanel }

view Page() {
  <div class="app dark">
    <TopBar/>
    <main class="console">
      <div class="course">
        <TallyStrip/>
        <CourseMap/>
        <CrowdChart/>
      </div>
      <aside class="desk"><WaterPanel/></aside>
    </main>
  </div>
}
