import icons { Icon }
import uploads
import widgets/tabs
import ../document
import ../files
import ../showing
import ../trip

pub view TopBar() {
  <header class="top-bar">
    <h1><img src="./logo.svg" alt=""/>"Headcount"</h1>
    <FileButtons/>
    <tabs.Tabs
      id="views"
      class="views"
      aria-label="Views"
      items={showing.tabs}
      selected={showing.tab}
      on.select={showing.open(value)}
    >
      view label(tab) { {tab.label} }
    </tabs.Tabs>
    <button class="primary small" disabled={trip.plan.entries.is_empty()} on.click={await print()}>
      <Labeled icon={icons.printer} label="Print"/>
    </button>
  </header>
}

view FileButtons() {
  <button
    class="ghost small"
    data-tip="Start a new trip"
    on.click={files.start_with(files.blank_trip)}
  >
    <Labeled icon={icons.file_plus} label="New"/>
  </button>
  <uploads.FileButton
    class="ghost small"
    data-tip="Open a saved itinerary"
    accept=".txt,text/plain"
    multiple={false}
    on.files={for file in value { files.open(file) }}
  >
    <Labeled icon={icons.folder_open} label="Open"/>
  </uploads.FileButton>
  <button class="ghost small" data-tip="Save as a text file" on.click={files.save()}>
    <Labeled icon={icons.download} label="Save"/>
  </button>
  <button
    class="ghost small"
    data-tip="Show the example trip"
    on.click={files.start_with(document.example)}
  >
    <Labeled icon={icons.mountain} label="Example"/>
  </button>
}

// A phone has room for only the icon.
view Labeled(icon: icons.Drawing, label: Str) {
  <Icon name={icon}/>
  <span class="label">{label}</span>
}

// The text isn't worth printing, so a phone that shows it prints the sheets.
fn print() {
  if showing.tab is :write { showing.open(:sheets) }
  await next_draw()
  Window.print()
}
