// Everything that follows from the itinerary's text.
import ./document
import ./drawing/lanes { arrange }
import ./drawing/threads { weave }
import ./reading/reader { read_itinerary }
import ./report/problems { problems_in }
import ./rules/braid { Braid }

// A longer itinerary takes too long to check and draw at every key, so it waits for a pause.
const most_instant_bytes = 6000

var settled_text = document.text

task settle {
  restart on document.text

  if document.text.size > most_instant_bytes { await sleep(300ms) }
  @settled_text = document.text
}

// The text that everything here was worked out from.
pub live text = if document.text.size > most_instant_bytes { @settled_text } else { document.text }

live reading = read_itinerary(@text)

pub live plan = @reading.plan
pub live mistakes = @reading.mistakes
pub live braid = Braid(@plan)
pub live problems = problems_in(@braid)
pub live trouble_count = @mistakes.size + @problems.size
pub live lanes = arrange(@braid)
pub live woven = weave(@braid, @lanes)
