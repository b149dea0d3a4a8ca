// How to write an itinerary. Its samples add up to one that has no mistakes, as a test checks.
import extra/code_view

data Topic { key title: Str, sample: Str, explanation: Str }

const topics = [
  Topic {
    title: "Who is going",
    sample: "Trip: A day in York\nAdults: Ms Lee, Tom, Ravi\nGroup Foxes: Amara, Ben, Chloe\nGroup Owls: 9 children",
    explanation: "Every child is in one group. Give their names, or just how many there are. A group with no children is flagged. Put commas between names, and write a number in digits. A name is flagged if it has a tab between its words, or ends in “boys”, “girls”, “kids”, “parents”, “helpers” or “adults”. Other words may be counted as one person, so check the counts above the timeline. A list that ends in a comma can go on in the next line.",
  },
  Topic {
    title: "Teams that cut across groups",
    sample: "Team Rowers: Owls, Ben",
    explanation: "A team is a short way to name some children. Once any timed line names it, even after “except”, its name can be anywhere on the timeline and the sheets. One that's only in Care, Cover or other Team lines is never shown there.",
  },
  Topic {
    title: "Who isn't coming",
    sample: "Absent: Ben, Ravi",
    explanation: "Name each child or adult who isn't coming at all, but not a group, a team or a role. The line can go anywhere but between a timed line and its dashes, and a second adds to it. Leave the other lines as they are: they're read without these people, and a timed line that loses everybody isn't drawn or checked. Every sheet says who is absent, and an absent adult gets none. A role is still needed if its adults are absent. So is an absent adult whom a Cover line names, and that's flagged until you change the line. An absent child needs no cover.",
  },
  Topic {
    title: "Care notes",
    sample: "Care Chloe: inhaler in the red bag\nCare Amara, Ben: no nuts",
    explanation: "Name the children as in a Team line, and keep the note on that one line. Dash lines that follow it may be private, so they're flagged and not shown. A child may have several. Whoever has the child gets them in a Care box on that day's sheet, and again at each hand-over. Nobody else does, and they're never on the timeline. Care, Role and Cover lines can go anywhere but between a timed line and its dashes.",
  },
  Topic {
    title: "Roles",
    sample: "Role First aider: Ms Lee, Tom\nRole Lifeguard: Ravi\nRole Driver: Tom",
    explanation: "A role lists adults, and a second line adds to it. An adult may have several, and their sheets give them. A role can't share a name with a person, a group or a team.",
  },
  Topic {
    title: "Who has to be there",
    sample: "Cover: First aider\nCover for Chloe: Ms Lee\nCover at River: Lifeguard\nCover by coach: Driver",
    explanation: "After the colon go roles or adults. Each is needed, and one adult may meet several. Cover is for all children, for those named, for stays at a place, or for journeys written with that “by”. An adult gives it once they're with the children on their line, and still counts toward the ratio. Where the ratio is “none”, only that place's own cover is needed. A place where no line stays is flagged, and so is a transport that no journey uses.",
  },
  Topic {
    title: "How many adults it takes",
    sample: "Ratio: 1:8\nRatio at River: 1:5\nRatio at Home: none",
    explanation: "It's 1:8 unless you say. A place can have its own, and “none” is for one where somebody else is responsible.",
  },
  Topic {
    title: "How far apart places are",
    sample: "Travel School to River: 1h15\nTravel River to Museum: 10 min\nTravel Museum to Home: 1h",
    explanation: "Each holds both ways, unless the way back has a line of its own. One is flagged until each of its places is in a timed line, in case it's misspelled.",
  },
  Topic {
    title: "Days",
    sample: "Monday 14 June",
    explanation: "Start each with a weekday or the word “Day”. Each heading is the day after the one before. A day before the first timed line, or after the last has ended, is flagged.",
  },
  Topic {
    title: "When the trip starts and ends",
    sample: "8:15-8:45 all adults at School: briefing",
    explanation: "For children, the trip runs from the first line that lists a child to the last. Adults can have lines of their own before and after that. The page can't tell that a trip stops too soon, so write it all the way home.",
  },
  Topic {
    title: "Journeys",
    sample: "8:45-10:00 Everyone from School to River by coach with all\n10:00-10:10 Foxes except Ben walk to Museum with Ms Lee",
    explanation: "Children need a line for every minute, travel too. Leave out “from”, and it's where they last were. An “except” goes straight after the names, and is flagged after a place or a transport. Adults can move between lines by themselves, if there's time.",
  },
  Topic {
    title: "Stays",
    sample: "10:00-11:50 Rowers at River with Tom, Ravi: rowing\n- Life jackets stay on.\n10:10am-12pm Amara, Chloe at Museum with Ms Lee",
    explanation: "Name groups, teams or children, and then the adults. What follows a colon, or a dash on the next line, is a note for the day sheets, and the first can show on the timeline, so put anything private in a Care line. Only blank lines and other dashes may come between a timed line and its dash. After anything else, even a “#” line, a dash is flagged and not shown. Each line is a group of its own, even if two are at the same place. A comma or a full stop at the end of a place or a transport makes no difference, in any kind of line, but other words there make it a different one.",
  },
  Topic {
    title: "Nights",
    sample: "18:00-08:00 Everyone at Home\n# A line like this one is only a comment.",
    explanation: "A line that starts at 15:00 or later can end the next morning. If its end could be the same evening, as in 18:00-7:30, write 07:30 or 7:30am for a night, and 19:30 or 7:30pm for the evening. A line that starts after midnight goes under the next day.",
  },
]

pub view Guide() {
  <article class="guide">
    <h2>"How to write an itinerary"</h2>
    <p>
      "Say where each group goes, when and with which adults. In the timeline, each colored thread "
      "is a child and each thin line is an adult. Click a band to go to its line."
    </p>
    for topic in topics {
      <section>
        <h3>{topic.title}</h3>
        <code_view.Lines
          text={topic.sample}
          language="yaml"
          title={topic.title}
          line_numbers={false}
          wrap={true}
        />
        <p>{topic.explanation}</p>
      </section>
    }
    <p>
      "While there's anything to fix, the day sheets and a printed timeline say “Draft”. Each sheet "
      "also lists its adult's problems, and any that their children have during their lines or at "
      "either end of one. Fix… offers a free adult for missing cover, and never a change that loses a "
      "child any."
    </p>
    <p>
      "The itinerary stays in this browser, and is never sent anywhere. Save writes it as a text "
      "file, and Open takes one of up to 2,000,000 bytes."
    </p>
  </article>
}
