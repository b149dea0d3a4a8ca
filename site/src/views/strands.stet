// Draws threads, in the colors of their children's groups.
import ../drawing/threads { Thread }
import ../rules/plan { Person, Plan }
import ../trip

// The style sheet has this many colors, and more groups than that share them.
const tone_count = 8

pub fn tone_of_group(group: Int) -> Int { group % tone_count }

// An adult's thread has no color.
pub fn tone_of(plan: Plan, person: Person) -> Int? {
  tone_of_group(plan.children[try person.as_child()].group)
}

// Fills its parent, which shows the drawing from `left` to `left + width`. The threads of one color
// share a path, since a large trip has tens of thousands of them.
pub view Strands(threads: [Thread], left: F64, width: F64) {
  pitch = trip.woven.pitch

  <svg class="strands" viewBox="{left} 0 {width} 40" preserveAspectRatio="none" aria-hidden="true">
    for tone, alike in threads.group_by(thread => tone_of(trip.plan, thread.person)) {
      if tone is some(number) {
        <path class="children tone-{number}" d={stripes(alike, pitch * 0.8)}/>
      } else {
        <path class="adults" d={lines(alike)}/>
      }
    }
  </svg>
}

fn lines(threads: [Thread]) -> Text {
  threads.map(thread => "M{thread.from.to_fixed(1)} 0{curve(thread.from, thread.to, 40)}").join("")
}

// A stripe is an outline and not a thick line, which would be distorted as the drawing stretches.
fn stripes(threads: [Thread], width: F64) -> Text {
  var path = ""
  for thread in threads {
    (top, bottom) = (thread.from - width / 2.0, thread.to - width / 2.0)
    path.add("M{top.to_fixed(1)} 0{curve(top, bottom, 40)}")
    path.add("h{width.to_fixed(1)}{curve(bottom + width, top + width, 0)}Z")
  }

  path
}

fn curve(from: F64, to: F64, y: Int) -> Text {
  if from == to {
    "V{y}"
  } else {
    "C{from.to_fixed(1)} 20 {to.to_fixed(1)} 20 {to.to_fixed(1)} {y}"
  }
}
