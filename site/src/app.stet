import ./views/map { CourseMap }
import ./views/top_bar { TopBar }

view Page() {
  <div class="app dark">
    <TopBar/>
    <main class="console">
      <div class="course">
        <CourseMap/>
      </div>
    </main>
  </div>
}
