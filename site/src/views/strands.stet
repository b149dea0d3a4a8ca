// Draws threads, in the colors of their children's groups.
import ../drawing/lanes { full_width }
import ../drawing/threads { Thread }
import ../rules/plan { Person, Plan }
import ../showing
import ../trip

// The style sheet has this many colors, and more groups than that share them.
const tone_count = 8

pub fn tone_of_group(group: Int) -> Int { group % tone_count }

// An adult's thread has no color.
pub fn tone_of(plan: Plan, person: Person) -> Int? {
  tone_of_group(plan.children[try person.as_child()].group)
}

// It's as wide as the whole drawing, so that its threads line up with those above and below.
// Threads of one color share a path, since a large trip has tens of thousands of them.
pub view Strands(threads: [Thread], ...svg) {
  pitch = trip.woven.pitch
  <svg
    class="strands"
    class.faded={showing.followed is not none}
    viewBox="0 0 {full_width} 40"
    preserveAspectRatio="none"
    aria-hidden="true"
    ...
  >
    for tone, alike in threads.group_by(thread => tone_of(trip.plan, thread.person)) {
      if tone is some(number) {
        <path class="children tone-{number}" d={stripes(alike, pitch * 0.8)}/>
      } else {
        <path class="adults" d={lines(alike)}/>
      }
    }
    if showing.followed is some(person) {
      <path class="followed" d={lines(threads.filter(thread => thread.person == person))}/>
    }
  </svg>
}

fn lines(threads: [Thread]) -> Text {
  threads.map(thread => "M{thread.from.to_fixed(1)} 0{curve(thread.from, thread.to, 40)}").join("")
}

// A stripe is an outline and not a thick line, which would be distorted as the drawing stretches.
fn stripes(threads: [Thread], width: F64) -> Text {
  var path = ""
  for thread in threads {
    (top, bottom) = (thread.from - width / 2.0, thread.to - width / 2.0)
    path.add("M{top.to_fixed(1)} 0{curve(top, bottom, 40)}")
    path.add("h{width.to_fixed(1)}{curve(bottom + width, top + width, 0)}Z")
  }

  path
}

fn curve(from: F64, to: F64, y: Int) -> Text {
  if from == to {
    "V{y}"
  } else {
    "C{from.to_fixed(1)} 20 {to.to_fixed(1)} 20 {to.to_fixed(1)} {y}"
  }
}
