// What the person has chosen to look at.
import ./rules/plan { Person }
import ./trip

pub table Tab | label: Str {
  write       | "Write"
  timeline    | "Timeline"
  sheets      | "Day sheets"
  guide       | "Guide"
}

const narrow_screen = "(max-width: 52rem)"

// A narrow screen shows one thing at a time, and a wide one always shows the text.
pub var is_narrow = Window.matches_media(narrow_screen)

var chosen_tab = Tab.timeline

pub live tabs: List<Tab> = if @is_narrow {
  [:write, :timeline, :sheets, :guide]
} else {
  [:timeline, :sheets, :guide]
}

pub live tab = if @tabs.has(@chosen_tab) { @chosen_tab } else { Tab.timeline }

pub fn open(tab: Tab) { @chosen_tab = tab }

task watch_width {
  loop {
    await Window.wait_for(["resize"])
    @is_narrow = Window.matches_media(narrow_screen)
  }
}

// Somebody is followed by name, since their position changes as the text does.
var followed_name = ""

pub live followed: Person? =
  trip.plan.everyone().first_where(it => trip.plan.name_of(it) == @followed_name)

pub fn follow(name: Str) { @followed_name = name }
