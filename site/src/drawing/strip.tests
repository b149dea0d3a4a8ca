import ../testing/trips { braid_of, trip }
import ./lanes { arrange }
import ./threads { weave }

fn height_at_end(path: Str) -> F64 {
  path.cut_last('H').0.cut_last(' ').1?.to_float() else panic("a path ends in a bend and a line")
}

test "threads run the whole width, and end in the bands that their children are in" {
  braid = braid_of(trip(:two_groups, """
    9-10 Everyone at Zoo
    10-11 Owls, Flo at Zoo
    10-11 Di, Ed at Zoo
    """))
  lanes = arrange(braid)
  strip = strip_of(braid, lanes, weave(braid, lanes))
  expect strip.paths.all(path => path.starts_with("M0.0 ") and path.ends_with("H1000.0"))
  expect strip.paths.map(path => height_at_end(path) < strip_height / 2.0)
    == [true, true, true, false, false, true]
}

test "threads begin after a briefing, and end before a debrief" {
  braid = braid_of(trip(:two_groups, "8-9 Xan at Zoo\n9-10 Everyone at Zoo\n10-11 Xan at Zoo"))
  lanes = arrange(braid)
  strip = strip_of(braid, lanes, weave(braid, lanes))
  expect strip.paths.all(path => path.starts_with("M333.3 ") and path.ends_with("H666.7"))
}
