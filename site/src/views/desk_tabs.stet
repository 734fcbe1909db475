// The director's controls, one subject at a time.
import widgets/tabs
import ./log_panel { LogPanel }
import ./runners_panel { RunnersPanel }
import ./streets_panel { StreetsPanel }
import ./water_panel { WaterPanel }
import ./waves_panel { WavesPanel }

pub table Subject | label: Str {
  water           | "Water"
  waves           | "Waves"
  streets         | "Streets"
  runners         | "Runners"
  log             | "Log"
}

var subject = Subject.water

pub fn open(chosen: Subject) { @subject = chosen }

pub view DeskTabs() {
  <section class="desk-tabs">
    <tabs.Tabs
      id="desk"
      aria-label="Controls"
      items={Subject.all}
      selected={@subject}
      on.select={open(value)}
    >
      view label(tab) { {tab.label} }
    </tabs.Tabs>
    <tabs.Panel id="desk">
      match @subject {
        :water => <WaterPanel/>
        :waves => <WavesPanel/>
        :streets => <StreetsPanel/>
        :runners => <RunnersPanel/>
        :log => <LogPanel/>
      }
    </tabs.Panel>
  </section>
}
