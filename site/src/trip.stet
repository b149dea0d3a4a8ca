// Everything that follows from the itinerary's text.
import ./document
import ./drawing/lanes { arrange }
import ./drawing/threads { weave }
import ./reading/reader { read_itinerary }
import ./report/problems { problems_in }
import ./rules/braid { Braid }

live reading = read_itinerary(document.text)

pub live plan = @reading.plan
pub live mistakes = @reading.mistakes
pub live braid = Braid(@plan)
pub live problems = problems_in(@braid)
pub live trouble_count = @mistakes.size + @problems.size
pub live lanes = arrange(@braid)
pub live woven = weave(@braid, @lanes)
