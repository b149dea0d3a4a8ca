import icons { Icon }
import widgets/tabs
import ../showing
import ../trip

pub view TopBar() {
  <header class="top-bar">
    <h1><img src="./logo.svg" alt=""/>"Headcount"</h1>
    <tabs.Tabs
      id="views"
      class="views"
      aria-label="Views"
      items={showing.tabs}
      selected={showing.tab}
      on.select={showing.open(value)}
    >
      view label(tab) { {tab.label} }
    </tabs.Tabs>
    <button class="primary small" disabled={trip.plan.entries.is_empty()} on.click={await print()}>
      <Icon name={icons.printer}/>"Print"
    </button>
  </header>
}

// The text isn't worth printing, so a phone that shows it prints the sheets.
fn print() {
  if showing.tab is :write { showing.open(:sheets) }
  await next_draw()
  Window.print()
}
