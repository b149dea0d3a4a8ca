import test_tabs { BrowserTab, becomes_true, css, open_tab }
import ../testing/pages { is_in_sight, open_with, top_line }
import ../testing/trips { trip }

with test_tabs

const braided = """
  9-10 Everyone at Zoo with all: lions
  10-10:20 Divers walk to Park with Xan
  10-11 Ann, Cy, Ed at Zoo with Yas
  10:20-10:40 Divers at Park with Xan
  10:40-11 Divers to Zoo by bus with Xan
  11-12 Everyone at Zoo with Zed
  Travel Zoo to Park: 20 min
  """

// The distance across at which each stripe of a drawing begins.
fn stripe_starts(tab: BrowserTab, selector: Str) -> List<F64> {
  path = tab.attribute(css(selector), "d") else ""
  path.split('M').list()[1..].map(stripe => stripe.cut(' ').0.to_float() else -1.0)
}

test "each band shows its head count, its people and what's wrong with it" {
  tab = open_with(trip(:two_groups, braided))
  expect tab.texts(css(".band")) == [
    "6 Zoo 09:00–10:00 Everyone All 3 adults lions",
    "3 Zoo 10:00–11:00 Ann, Cy and Ed Yas",
    "2 To Park 10:00–10:20 Divers Xan on foot",
    "1 Unaccounted for 10:00–11:00 Flo No line covers this time",
    "2 Park 10:20–10:40 Divers Xan",
    "2 To Zoo 10:40–11:00 Divers Xan by bus",
    "6 Zoo 11:00–12:00 Everyone (1 + 3 + 2) Zed Needs 2 adults, has 1",
  ]
  expect tab.texts(css(".band.troubled .heads")) == ["1", "6"]
  expect tab.texts(css(".timeline time")) == ["09:00", "10:00", "10:20", "10:40", "11:00", "12:00"]
}

test "a band runs from the line of its start to above that of its end" {
  tab = open_with(trip(:two_groups, braided))
  times = tab.bounding_boxes(css(".timeline time"))
  band = tab.bounding_box(css(".band", showing: "Ann, Cy and Ed"))
  expect (band.y - times[1].y).abs() < 1.0
  expect times[3].y < band.y + band.height < times[4].y
}

test "a band has a stripe for each child, in the color of their group" {
  tab = open_with(trip(:two_groups, "9-10 Everyone except Flo at Zoo with Xan, Yas"))
  expect stripe_starts(tab, ".band:not(.gap) .tone-0").size == 3
  expect stripe_starts(tab, ".band:not(.gap) .tone-1").size == 2
  expect stripe_starts(tab, ".band.gap .tone-1").size == 1
  expect stripe_starts(tab, ".band:not(.gap) .adults[d]").size == 2
}

test "only the minutes before a late adult arrives are underlined" {
  tab = open_with(trip(:two_groups, """
    9-10 Xan at Park
    9-10 Everyone at Zoo with Yas, Zed
    10-11 Everyone at Zoo with Xan, Yas
    Travel Zoo to Park: 20 min
    """))
  expect tab.texts(css(".band.troubled .when")) == ["10:00–10:20"]
  expect tab.texts(css(".flag")) == ["Needs 2 adults, has 1", "Xan can't reach Zoo until 10:20"]
}

test "each day has its heading, and an empty trip says how to begin" {
  tab = open_with(trip(:two_groups, """
    Monday
    21-8 Everyone at Zoo with all
    Tuesday
    8-9 Everyone at Zoo with all
    """))
  expect tab.texts(css(".timeline h2")) == ["Monday", "Tuesday"]
  tab.type("Itinerary", "")
  expect tab.is_visible("The braid starts with a timed line")
}

test "following a child picks out just their bands, until they leave the roster" {
  tab = open_with(trip(:two_groups, braided))
  tab.type("Follow", "Bo")
  expect tab.texts(css(".band:not(.aside) strong")) == ["Zoo", "To Park", "Park", "To Zoo", "Zoo"]
  tab.type("Itinerary", "Group Owls: Ann, Cy\n9-10 Ann at Zoo\n9-10 Cy at Park")
  expect tab.count(css(".band.aside")) == 0 and tab.value("Follow") == ""
}

test "a band leads to its line, and the caret's line lights up its band" {
  tab = open_with(trip(:two_groups, "# Zoë’s café 🐘🐘🐘\n{braided}"))
  tab.click(css(".band", showing: "10:20–10:40"))
  expect tab.is_focused("Itinerary")
  expect becomes_true(1s, () => tab.texts(css(".band.current .when")) == ["10:20–10:40"])
  tab.press("right")
  expect becomes_true(1s, () => tab.texts(css(".band.current .when")) == ["10:40–11:00"])
}

test "choosing a problem brings its band and its line into sight" {
  tab = open_tab("/")
  tab.click(css(".checks li > .plain", showing: "Zain"))
  expect becomes_true(3s, () => is_in_sight(tab, css(".band.gap")))
  tab.click(css(".checks li > .plain", showing: "Too few adults"))
  expect becomes_true(3s, () => is_in_sight(tab, css(".band", showing: "Needs 2 adults")))
  editor = tab.bounding_box(css(".editor"))
  expect tab.bounding_boxes(css(".editor .is-marked")).all(mark => mark.overlaps(editor))
}

test "a child who is in two lines is counted in only the first" {
  tab = open_with(trip(:two_groups, """
    9-11 Owls, Di at Zoo with Xan, Yas
    9-11 Bats at Zoo with Zed
    """))
  expect tab.texts(css(".heads")) == ["4", "2"]
  expect tab.texts(css(".flag")) == ["Di: also at Zoo until 11:00"]
}

test "at a split, a group's stripes run from its old band to its new one" {
  tab = open_with(trip(:two_groups, "9-10 Everyone at Zoo\n10-11 Owls at Zoo\n10-11 Bats at Zoo"))
  above = stripe_starts(tab, "#band-1 .tone-1")
  below = stripe_starts(tab, "#band-3 .tone-1")
  path = tab.attribute(css(".crossing .tone-1"), "d") else ""
  expect above.size == 3 and stripe_starts(tab, ".crossing .tone-1") == above
  expect below.size == 3 and below.all(x => path.contains(" {x.to_fixed(1)} 40h"))
}

test "a band says “All” only if every adult is there" {
  tab = open_with(trip(:two_groups, """
    Adults: Al
    9-10 Everyone at Zoo with all
    10-11 Everyone at Zoo with all except Al
    """))
  expect tab.texts(css(".words .adults")) == ["All 4 adults", "Xan, Yas and Zed"]
}

test "a printed timeline says that a line went unread" {
  set_time_limit(120s)
  sound = trip(:one_group, "9:00-10:00 Owls at Museum with Yan")
  draft = "Draft: the itinerary has 1 thing to fix."
  tab = open_with("{sound}\nlunch somewhere")
  expect not tab.is_visible(draft)
  tab.set_printing(true)
  expect top_line(tab) == draft

  tab.set_printing(false)
  tab.type("Itinerary", sound)
  tab.set_printing(true)
  expect top_line(tab).starts_with("Untitled trip") and not tab.screen().contains("Draft")
}

test "only the minutes before a lifeguard arrives are underlined" {
  tab = open_with(trip(:one_group, """
    Travel Hut to Lake: 20 min
    Role Lifeguard: Zed
    Cover at Lake: Lifeguard
    9:00-10:00 Zed at Hut
    10:00-11:00 Owls at Lake with Yan, Zed
    """))
  expect tab.texts(css(".checks h2, .checks strong"))
    == ["2 things to fix", "Can't get there in time", "No cover"]
  expect tab.texts(css(".band.troubled .when")) == ["10:00–10:20"]
  expect tab.texts(css(".band:not(.troubled) .when")) == ["09:00–10:00", "10:20–11:00"]
}
