// Race Day Course Control. The rules are in rules/, the state is in rehearsal.stet, and the rest of
// the page is in views/.
import widgets/dialog
import ./rehearsal
import ./rules/race { Race, replay }
import ./rules/radio { Radio }
import ./rules/review { baseline, waits_without_searches }
import ./saving { restore }
import ./views/briefing { Briefing }
import ./views/crowd_chart { CrowdChart, RealCrowd }
import ./views/decisions { Decisions }
import ./views/desk_tabs { DeskTabs }
import ./views/help { hear_key }
import ./views/map { CourseMap }
import ./views/review_screen { ReviewScreen }
import ./views/tally { TallyStrip }
import ./views/top_bar { TopBar }
import ./views/water_status { status_of }

// Only the review and the comparing switch look at the real runners, or at a table's real cups.
claim never uses Race.truth except [ReviewScreen, RealCrowd]

// What a table radios only goes into the word that's shown for it.
claim never uses Radio.says_dry except [status_of]

// No order is thrown away unless the director has been asked, and has said yes.
claim before rehearsal.start_over(_) { dialog.confirm returned true }
claim before rehearsal.rewind(_) { dialog.confirm returned true }

// Nothing else makes a race that could take this one's place, apart from a reload and the choice of
// morning, which both play its orders again. The review's comparisons are only counted.
claim never uses Race.new except [
  rehearsal.start_over,
  rehearsal.rewind,
  rehearsal.set_morning,
  restore,
  baseline,
  waits_without_searches,
]

// Whoever gives an order, it goes by the one function that reopens the question of the next.
claim never uses Race.give except [rehearsal.give, replay]

view Page() {
  <div class="app dark" on.keydown={hear_key(event)}>
    <TopBar/>
    if rehearsal.shows_review { <ReviewScreen race={rehearsal.race}/> } else { <ConsoleScreen/> }
    <dialog.ConfirmDialog/>
  </div>
}

view ConsoleScreen() {
  <main class="console">
    <div class="course">
      <TallyStrip/>
      <CourseMap/>
      <CrowdChart/>
    </div>
    <aside class="desk">
      if not rehearsal.has_begun { <Briefing/> } else if not rehearsal.is_over { <Decisions/> }
      <DeskTabs/>
    </aside>
  </main>
}
