// Headcount: a school trip's itinerary, checked minute by minute as it's typed.
import extra/panes { Pane, Panes }
import widgets/dialog
import widgets/tabs
import widgets/toasts
import widgets/tooltips
import ./showing
import ./trip
import ./views/checks { Checks }
import ./views/day_sheets { DaySheets }
import ./views/draft { DraftLine }
import ./views/editor { Editor }
import ./views/guide { Guide }
import ./views/overview { Overview }
import ./views/timeline { Timeline }
import ./views/top_bar { TopBar }

const columns = [
  Pane { label: "Writing", size: 550, least: 280, collapses: true },
  Pane { label: "Preview", least: 360 },
]

const rows = [Pane { label: "Text", least: 120 }, Pane { label: "Checks", size: 230, least: 44 }]

view Page() {
  <div class="app">
    <TopBar/>
    <main>
      if showing.is_narrow { <OpenTab/> } else { <SideBySide/> }
    </main>
    <dialog.ConfirmDialog/>
    <toasts.ToastList/>
    <tooltips.Tooltips/>
  </div>
}

view SideBySide() {
  <Panes panes={columns}>
    view pane(index) {
      if index == 0 { <Desk/> } else { <OpenTab/> }
    }
  </Panes>
}

view OpenTab() {
  <tabs.Panel id="views" class="open-tab" key={showing.tab}>
    match showing.tab {
      :write => <Desk/>
      :timeline => {
        if trip.trouble_count > 0 { <div class="draft paper-only"><DraftLine/></div> }
        if not trip.plan.entries.is_empty() { <Overview/> }
        <div class="scroller"><Timeline/></div>
      }
      :sheets => <div class="scroller"><DaySheets/></div>
      :guide => <div class="scroller"><Guide/></div>
    }
  </tabs.Panel>
}

view Desk() {
  <Panes class="desk" panes={rows} is_stacked={true}>
    view pane(index) {
      if index == 0 { <Editor/> } else { <Checks/> }
    }
  </Panes>
}
