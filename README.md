# Headcount

A school trip itinerary writer. Type where each group goes, when and with which adults, and the page
draws the trip as a braid: a thread for each child, in bands that part and merge. It underlines any
moment when children are unaccounted for, short of adults or without one whom they need, or somebody
can't reach their next stop in time. Each adult gets a printable sheet for each day, which says whom
they receive and hand over, and has those children's care notes.

```
Adults: Ms Lee, Tom
Group Foxes: Amara, Ben, Chloe
Group Owls: 8 children
Ratio: 1:8
Travel School to Museum: 20 min

Monday
9:00-9:20 Everyone from School to Museum by bus with all
9:20-11:00 Foxes at Museum with Ms Lee: fossils
9:20-11:00 Owls at Museum with Tom
```

The page opens on a three-day example with three things to fix, and its Guide tab has the whole
notation. Click a band or a problem to go to its line, choose **Fix…** for changes that would help,
or **Follow** one person's thread. The text stays in the browser, and can be saved as a file.

It's written in Stet, whose pages are experimental. It has been tried only in Chromium.

    stet run --watch                  # serves it at http://127.0.0.1:8080
    stet prove --thorough
    stet test --thorough --scripts    # needs Node 22.15 or later, and Chromium
    stet release                      # writes the site to site/dist

## Care, roles and cover

These three kinds of line can go anywhere, except between a timed line and its dash lines.

```
Care Amara, Ben: no nuts
Role First aider: Ms Lee, Tom
Cover: First aider
Cover for Chloe: Ms Lee
Cover at Museum: First aider, Tom
Cover by bus: Tom
```

- **Care** notes follow their children. A sheet's Care box has a row for each Care line, in written
  order, with just the children whom its adult has at some minute of that sheet. Each step that
  receives, joins, hands over or leaves children repeats their rows. An adult who never has a child
  never gets their notes, and the timeline has none.
- A **Role** lists adults, and a second line adds to it. Sheets give their adult's roles.
- **Cover** lists roles or adults, each of which has to be there: for all children, for some, for
  stays at a place, or for journeys by some transport. Only an adult who counts toward a child's band
  gives cover. A stay where the ratio is "none" needs only that place's own cover, and a gap or a
  line for adults alone needs none.
- Each band has one "No cover" problem for each role or adult that it lacks. It names the children
  who need it, and the adult if it asks for one, and comes after other problems of the same minute.
  Fix… offers a free adult who would meet it, and no fix of any problem loses a child any cover.
- An unknown name is flagged, as are an adult where children belong or the reverse, an empty note or
  list, and cover for a place where no line stays or a transport that no journey uses.
- A care note is one line. **A dash line is a note only if it follows a timed line,** with nothing
  between them but dash lines and blank lines. Even a comment ends the notes. Any other dash line may
  be private, so it's flagged, and is on no sheet and no timeline.
- A team's name may be private too. It's used for its children only if some timed line names that team
  itself. Otherwise bands, problems, sheets and fixes are worded as if there were no such team, though
  its care notes and cover still hold.

## Absences

`Absent: Ben, Tom` lists children and adults who aren't coming at all. It can go wherever a Care line
can, a second line adds to it, and a list that ends in a comma goes on in the next line. Naming
somebody twice is harmless.

- Nobody absent is in any band, head count or hand-over, or counts toward a ratio.
- Other lines may still name absent people, and are read without them. No line is flagged just
  because an absence leaves it empty or unused.
- **Every kind of Cover line still asks for an absent adult.** That's a "No cover" problem, which ends
  as in "Tom is absent.", and goes when the Cover line is changed. An absent child needs no cover.
- A timed line that loses all its children is one for adults alone. One that loses everybody isn't
  drawn or checked.
- The counts above the timeline leave absent people out. They aren't in Follow, and Fix… never offers
  to add them. An absent adult gets no sheet.
- Every sheet says "Absent: Ben, Tom" under its heading, with each name once, in written order.
- An unknown name is flagged, as are an empty list, a group, team or role in the list, and any words
  between "Absent" and its colon. The list's good names still count, unless there are such words.

## The rules that it keeps

These are proved for every plan, in [site/src/rules](site/src/rules) and
[site/src/report](site/src/report). A plan is what the page makes of the text, and a band is the
children and adults who are together on one line, or the children who are on none.

**Reading the text and showing the results are only tested.** A line that's misread is checked as it
was read. For example, a place or a transport that's spelled two ways counts as two, and a ratio or
cover for one doesn't hold for the other.

- **The list of problems is empty just when the plan is sound.** That means that every child has a
  line at every minute of the trip, nobody is in two at once, each line lists enough adults and
  the cover that its children need, and each journey and move has a travel time and the time for it.
- **Every child is in exactly one place or journey, or it's flagged.** At each minute from the first
  line that lists a child to the last, each child is in exactly one band. A child who is in no line
  then is flagged as a gap, and anyone who is in two lines as a clash. There's no gap outside that
  time.
- **Head counts survive every split and merge.** The bands at any minute of that time add up to all
  the children. As many leave a band, and enter it, as it holds, except at the trip's two ends.
- **An adult counts toward only one group at a time,** and just when they could have got there from
  their earlier lines. For this, a move whose travel time nobody gave is taken to be instant.
- **Too few adults is flagged,** at every minute that a line has more children than its ratio allows
  for the adults who count. A stay has its place's ratio if there is one, and a journey always has
  the trip's. So children can do without an adult only while they stay at a place that needs none.
- **Missing cover is flagged, and no other.** At every minute, a child is named in a "No cover"
  problem just when they need a role or an adult, and no adult who counts toward their line meets
  that need.
- **An absence never takes away a need for cover** from a child who is coming. On each of their lines
  they still need each role and adult, and the plan isn't sound while one of those adults is absent.
- **A move that can't be made is flagged,** for a child or an adult, going by the times on its two
  lines. So a delay is flagged where it begins, and not again at each stop that it makes late. Also
  flagged are a journey that's shorter than its travel time, and a move whose travel time nobody
  gave. The time for that direction is used, or else the one for the way back.
- **Each of those problems has the right minutes and people,** and a band of its line or gap.
- **No hand-over of a child is left out or made up.** An adult's sheets have them receive a child just
  when the child comes into their care, and hand the child over just when they leave it. Each duty
  has just the children in their care. Which adult the children come from or go to is only tested,
  as are a duty's place, duties with no children, and the moves that an adult makes alone.
- **Care notes follow their children.** A sheet's Care box has every note of each child whom its
  adult has that day, and of no other child. Each hand-over has just the notes of the children who
  change hands, and no other step has any.
- **An adult's sheets warn of their own problems and their children's, and of no other.** A child's
  problem counts if it falls during a line that lists them both, or at either end of it. That holds
  even for a line that the adult can't get to.
- **Each step and warning is on the right day's sheet.** A hand-over is on the sheet of its day, and a
  duty or a warning is on that of each day that it touches. What comes after the last midnight is on
  the last day's.
- **Nobody absent is in any band or head count, or counts toward a ratio,** and no absent child is
  handed over. Everybody else keeps their lines and care notes. A line that loses everybody is gone,
  and with nobody absent the plan is unchanged. The rules above are about the plan that's left. That
  it still has the right groups, roles, ratios and travel times is only tested, and so is that it asks
  for no more cover than was written, and that no hand-over names an absent adult.

Making the bands and the list of problems is also proved never to panic. The rest, such as taking out
absent people and making the sheets, is proved to be right whenever it gives an answer.

The proofs assume a well-formed plan, such as one whose lines are in order and within the limits.
That's checked each time the text is read.

These are only tested:

- Reading the text, which includes matching names, roles, places and transports, working out where a
  journey starts, giving each day a sheet, and flagging unclear nights, unused travel times and
  cover, empty groups and empty days. Generated trips are typed out and read back, and the rest has
  examples.
- That a comma or a full stop after a place or a transport changes nothing, and that an "except"
  anywhere among a timed line's names, places and transport is obeyed or flagged, on generated trips.
- That a Group or Adults list is counted exactly or flagged, on generated lists of names, head counts,
  tabs and the six words for many people.
- That an unsound plan gets no more problems than it should. Every kind is compared with a plain
  model, on generated trips that have place ratios, one-way travel times, cover, nights and several
  days. That includes there being only one "No cover" for each band and need.
- That Care, Role and Cover lines change no band, hand-over or other problem, on generated trips.
- Reading Absent lines, that they leave no other line flagged, and taking absent people out of
  groups, teams and roles. Problems, bands, hand-overs and Care boxes are compared with
  the model, on generated trips with absences. The counts, Follow and the sheets' "Absent" line have
  examples, and no fix names anybody absent on generated trips.
- That a dash line under no timed line is flagged and is nobody's note, even after a fix, on generated
  runs of lines. That it's then on no sheet and no timeline has examples.
- That a team which no timed line names changes no word of a band, problem, step or gap's fix, on
  generated trips.
- The wording and order of care rows, against the model, and that the timeline has none.
- The wording and order of problems and steps, and that a sheet has each warning only once. The
  model checks the children and adults whom a hand-over names, whether it's marked unsafe, and the
  moves that an adult makes alone.
- That the page shows those lists, and says "All accounted for" only if there's no problem and no
  line is flagged. Each kind of problem is tried alone, in the checks, timeline and sheets.
- That no fix loses a child any cover. Each is tried out on the whole itinerary before it's offered,
  and the model checks the changes of adults.
- The drawing, the rest of the suggested fixes, saving, printing and everything else that the page
  does.

## What it decides where the brief is silent

- Children need a line for every minute, including journeys and nights. Adults can be off duty, and
  move between lines by themselves.
- For children, the trip runs from the earliest start to the latest end of the lines that list any
  child. Lines for adults alone can lie outside that, and are still drawn, put on sheets and checked.
  While no line lists a child, all of the lines' time is a gap.
- A day's heading is flagged if the day lies wholly before the first timed line, or wholly after the
  last has ended. A day that a night runs into isn't, and nor is any while there are no timed lines.
- Each line is a group of its own. Two lines at one place don't share their adults.
- Somebody who is in two lines stays with the one that began first, or was written first.
- An adult who is late for a stay counts from when they arrive. One who is late for a journey has
  missed it, and follows by themselves. They stay late for the lines after it until they've caught
  up.
- Children who can't arrive in time are flagged, but are drawn where their line says.
- A time that lacks the other end's am or pm is the nearer of the two that it could be, so "8pm-9" is
  an hour. If that would move a time with a leading zero, as in "09:00-10pm", the line is flagged.
- A span with no am or pm isn't read as a night if its end has no leading zero and could be later the
  same day, as in "15:30-6:00". It's flagged, with how to write each meaning. Midnight belongs to the
  next day, so "21:00-12:00" is a night that ends at noon.
- Commas and full stops at the end of a place or a transport are dropped, in any kind of line. So
  "Main St." and "Main St" are one place, which is shown as "Main St".
- A timed line is flagged if it has the lower-case word "except" in a place or a transport. Until it's
  mended, the place or transport ends before that word, and nobody is left out.
- Only typed travel times count. The page doesn't guess a route by way of another place.
- A travel time is flagged if it names a place that no timed line is at, from or to, and so is a
  group with no children. Both can show while a trip is half typed.
- The ratio is 1:8 unless the text says otherwise. A place's own ratio doesn't apply to journeys.
- Any words can follow a day's name. A heading is flagged if it has a timed line in it that names
  somebody on the trip, or if it follows a list that ends in a comma, as a child called Sunday would.
- Words that can't be placed are flagged, as in "Trip ratio: 1:4" or "4 boys 10 girls". So is a name
  that may not be one person, such as "Ann; Bo" or "2 parents". Any other comma starts a new name.
- In a Group or Adults line, a person's name is flagged if it has a tab between its words, or if its
  last word is "boys", "girls", "kids", "parents", "helpers" or "adults", in lower case, with or without
  a full stop. It counts as nobody until it's mended. A tab is only a space in a head count, or beside
  a comma, a colon or an "and".
- A change to a line is offered as a fix only if nobody is worse off at any minute. A new line is
  only begun, for the teacher to finish, so it may lack adults and cover itself.
- A timed line names a team wherever it lists people, even after "except", and even if they're all
  absent. A line whose times or place can't be read names none.
- A care row names its children one by one, in the order of the groups.
- An adult has a child only while they count toward that child's band. So one who misses a line
  doesn't get its care notes. A hand-over at midnight repeats them on a sheet that may have no box.
- Only a Cover line can name a role. If a role has somebody else's name, it's the Role line that's
  flagged. A Role or Cover list that ends in a comma goes on in the next line.
- A Cover line has just one of "for", "at" and "by", and no "except" after its colon. A transport is
  matched whole, whatever its capitals, so "by minibus" isn't "by school minibus".
- "Cover: all" asks for every adult, absent or not. A role is still needed when all of its adults are
  absent, and its "No cover" doesn't name them.
- A journey with no "from" starts where those who are coming last were. If that says nothing, it
  starts where it would have with nobody absent.
- A line that loses everybody takes its notes with it. A slip in it, such as an unknown name, is still
  flagged, and it still counts toward the limits, as absent people do.
- A group or a team keeps its name for those who are left, even if that's one child. A group with
  none left counts as 0 above the timeline. "Everyone" and "all" are flagged in an Absent list.
- A fix that rewrites a line's adults leaves the absent ones on it, in case they come after all.
- A sheet titles a journey with both its ends, as in "School to Hostel by coach", so that it says
  where to meet. The timeline says "To Hostel".
- The timeline is in order but not to scale, so that a short walk still has room for its label.
- Whenever there's anything to fix, a printed timeline begins with the sheets' line, such as "Draft:
  the itinerary has 2 things to fix." A sheet then lists each of its warnings once, in the checks' order.

## Its limits

Each of these can hide a problem, a care note or a band, and the page won't say so.

- **The page can't know that a trip is unfinished.** One may simply stop at the hostel, with no heading
  for the next day.
- **Many people can still be counted as one.** Apart from head counts and the names that are flagged
  above, whatever is between two commas is one person, as "Ann Bo Cy", "Twelve Boys", "a dozen infants"
  and "about 30" each are. Check the counts above the timeline.
- **A list that ends in a comma swallows the next line,** if that's no other kind of line. After a Group
  line, "Absent Bo", "Care Ann epilepsy" or "Mon 14 June" becomes a child's name, and is shown as one.
- **A "#" makes a comment only at the start of a line.** Later in a line, what follows it is colored as
  a comment but is read. It can count as an adult, change a place or a transport, or be printed.
- **A place or a transport that's written another way is another one,** without the first's ratio or
  cover. That goes for "mini-bus" and "minibus", or "Lake (north)" and "Lake".
- **A transport after the colon is only a note.** "Cover by bus" doesn't hold for "to Hut: by bus".
- **An outing that's written as a journey has none of its place's ratio or cover,** however long it is,
  as in "9:00-12:00 Owls go to Lake".
- **A Care line has one note.** "Care Ann: inhaler, Bo: no nuts" is all Ann's, so Bo's adult gets none.
- **A team takes in another as it stands at that line.** A child who's added to the other further down
  doesn't get this team's care notes or cover.
- **"with everyone" means the adults,** even on a line with no children. If it's the last line, the
  children's trip ends before it.
- **An afternoon without "pm" is read as the small hours.** So an adult's "2:00-3:00" doesn't clash with
  their afternoon's duty.
- **A skipped day can be missed.** Dates aren't compared, nor "Monday" with "Day 3", and a heading such
  as "Wednesday (moved from Tuesday)" is taken for Tuesday.
- **An absence can move the start of a journey that has no "from",** and so which travel time is checked.
- **A printed timeline leaves out the bands that don't fit across the paper,** without a warning. Upright
  A4 holds seven groups side by side, and ten fit if it's turned sideways.
- **A sheet's second page has no name, day or "Draft",** so a loose one can have a hand-over and care
  notes without saying whose they are.

The rest are about size and speed.

- It keeps one trip at a time, of up to 100 days, 1,000 people and 1,000 timed lines. A long text is
  checked when the typing pauses: 120 children and 330 lines took about a third of a second.
- It can be slow near those limits. 960 children in 975 lines took about 15 seconds to check, and
  1,000 lines that all clash took a minute, as they would at each reload. With 120 children and 22
  adults, a Fix… menu took 6 seconds. Giving each of 960 children a Care line and a Cover line took
  the check and all 240 sheets from 17 seconds to 44. For 120 children it made little difference.
  Absences made no difference that showed, with 950 children in 988 lines.
- Open takes text files of up to 2,000,000 bytes, and says that a larger one is too large. Save still
  writes a larger one, and warns that it won't open here. A file of nearly that size took 5 to 10
  seconds to show.

## The code

In site/src, `reading/` turns text into a plan, `rules/` weaves that into bands and finds their
faults, `report/` puts them into words, sheets and fixes, and `drawing/` lays them out. None of those
has any state. `document.stet` holds the text, `trip.stet` derives the rest, and `views/` shows it.
`rules/absence.stet` takes absent people out of the plan as the last step of reading it.
`rules/soundness.stet`, the ends of `rules/cover.stet` and `rules/absence.stet`, and
`report/model.tests` state the rules again on purpose, as checks on the code.

It uses Stet's look, code field, panes, tabs, menus, dialog, toasts, tooltips, file button and icons.
It leaves three parts that might have fitted. `data_table` is for rows to sort and filter, and a day
sheet is a fixed list for paper. `zoomable` would scale the timeline's words, which need to wrap.
A plain select does for Follow in place of `combobox`, since it lists the children by group.
