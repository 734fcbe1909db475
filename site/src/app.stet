// Race Day Course Control. The rules are in rules/, the state is in rehearsal.stet, and the rest of
// the page is in views/.
import widgets/dialog
import ./rehearsal
import ./views/briefing { Briefing }
import ./views/crowd_chart { CrowdChart }
import ./views/decisions { Decisions }
import ./views/desk_tabs { DeskTabs }
import ./views/help { hear_key }
import ./views/map { CourseMap }
import ./views/review_screen { ReviewScreen }
import ./views/tally { TallyStrip }
import ./views/top_bar { TopBar }

view Page() {
  <div class="app dark" on.keydown={hear_key(event)}>
    <TopBar/>
    if rehearsal.shows_review { <ReviewScreen race={rehearsal.race}/> } else { <ConsoleScreen/> }
    <dialog.ConfirmDialog/>
  </div>
}

view ConsoleScreen() {
  <main class="console">
    <div class="course">
      <TallyStrip/>
      <CourseMap/>
      <CrowdChart/>
    </div>
    <aside class="desk">
      if not rehearsal.has_begun { <Briefing/> } else if not rehearsal.is_over { <Decisions/> }
      <DeskTabs/>
    </aside>
  </main>
}
