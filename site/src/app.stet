// Headcount: a school trip's itinerary, checked minute by minute as it's typed.
import extra/panes { Pane, Panes }
import ./views/checks { Checks }
import ./views/editor { Editor }
import ./views/timeline { Timeline }

const columns = [
  Pane { label: "Writing", size: 540, least: 280, collapses: true },
  Pane { label: "Preview", least: 360 },
]

const rows = [Pane { label: "Text", least: 120 }, Pane { label: "Checks", size: 230, least: 44 }]

view Page() {
  <div class="app">
    <header class="top-bar"><span class="name">"Headcount"</span></header>
    <main>
      <Panes panes={columns}>
        view pane(index) {
          if index == 0 { <Desk/> } else { <div class="preview"><Timeline/></div> }
        }
      </Panes>
    </main>
  </div>
}

view Desk() {
  <Panes panes={rows} is_stacked={true}>
    view pane(index) {
      if index == 0 { <Editor/> } else { <Checks/> }
    }
  </Panes>
}
