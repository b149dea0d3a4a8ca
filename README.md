# Headcount

Headcount is a web page for a teacher who is planning a school trip. You type where each group goes,
when, and with which adults. The page draws the trip as a braid, with a thread for each child, in
bands that part and merge. It underlines any moment when children are unaccounted for, are short of
adults or lack one whom they need, or when somebody can't reach their next stop in time. Each adult
then gets a printable sheet for each day, which says whom they receive and hand over.

The page has no server. The itinerary stays in your browser, and can be saved as a text file.

## From an itinerary to printed sheets

You need the Stet toolchain and Node 22.15 or later. Stet's pages are experimental, and this one has
been tried only in Chromium.

1. Run `stet run --watch` in this folder, and open http://127.0.0.1:8080. The page opens on a
   three-day example, and its **Guide** tab explains every kind of line.

2. Replace the text on the left with this:

   ```
   Trip: Museum morning
   Adults: Ms Lee, Tom, Ravi
   Group Foxes: Amara, Ben, Chloe
   Group Owls: 9 children
   Care Ben: no nuts
   Travel School to Museum: 20 min

   Monday
   9:00-9:20 Everyone from School to Museum by bus with all
   9:20-11:00 Foxes at Museum with Ms Lee: fossils
   9:20-11:00 Owls at Museum with Tom
   11:00-11:20 Everyone to School by bus with all
   ```

   The timeline shows one band that splits in two and joins again, and above it the page counts "12
   children, 3 adults, 1:8". Below the text it says "1 thing to fix", which is "9 children at Museum
   with only Tom. That needs 2 adults."

3. Click **Fix…** beside that problem, and choose "Add Ravi on line 11". The page rewrites the line,
   and now says "All accounted for". You can also click a band or a problem to go to its line, or
   choose somebody under **Follow** to pick out their thread.

4. Open **Day sheets**. Ms Lee's sheet has a Care box that says "Ben: no nuts", and begins with
   "Receive 12 children as the trip starts". At 09:20 it says "Leave 9 children with Tom and Ravi".

5. Click **Print** to print the sheets that are showing. Click **Save** to keep the itinerary as a
   file, since the page holds only one trip at a time.

Before you rely on "All accounted for", read [the limits](#its-limits).

## What is proved, and what is only tested

A *plan* is what the page makes of the text. A *band* is the children and adults who are together on
one timed line, or the children who are on none. To *flag* something is to list it as a thing to
fix.

### The rules that must always hold

These are proved for every plan. Reading the text and showing the results are only tested, so a line
that's misread is checked as it was read.

- **The list of problems is empty just when the plan is sound.** That means that every child has a
  line at every minute of the trip, nobody is in two at once, each line lists enough adults and the
  cover that its children need, and each journey and move has a travel time and the time for it.
- **Every child is in exactly one place or journey, or it's flagged.** The trip runs from the
  earliest start to the latest end of the lines that list a child. At each of those minutes, each
  child is in exactly one band. A child who is in no line then is flagged as a gap, and anyone who
  is in two lines as a clash. There's no gap outside that time.
- **Head counts survive every split and merge.** The bands at any minute of the trip add up to all
  the children. As many leave a band, and enter it, as it holds, except at the trip's two ends.
- **An adult counts toward only one group at a time,** and just when they could have got there from
  their earlier lines. For this, a move whose travel time nobody gave is taken to be instant.
- **Too few adults is flagged** at every minute that a line has more children than its ratio allows
  for the adults who count. A stay has its place's ratio if there is one, and a journey always has
  the trip's. So children can do without an adult only while they stay at a place whose ratio is
  "none".
- **Missing cover is flagged, and no other.** At every minute, a child is named in a "No cover"
  problem just when they need a role or an adult, and no adult who counts toward their line meets
  that need.
- **A move that can't be made is flagged,** for a child or an adult, going by the times on its two
  lines. So a delay is flagged where it begins, and not again at each stop that it makes late. A
  journey that's shorter than its travel time is flagged too, and so is a move whose travel time
  nobody gave. The time for that direction is used, or else the one for the way back.
- **Each of those problems has the right minutes and people,** and a band of its line or gap.
- **No hand-over of a child is left out or made up.** An adult has a child while they count toward
  that child's band. Their sheets have them receive the child just when that begins, and hand the
  child over just when it ends. Each duty lists just the children whom they have.
- **Care notes follow their children.** A sheet's Care box has every note of each child whom its
  adult has that day, and of no other child. Each hand-over has just the notes of the children who
  change hands, and no other step has any.
- **An adult's sheets warn of their own problems and their children's, and of no other.** A child's
  problem counts if it falls during a line that lists them both, or at either end of it. That holds
  even for a line that the adult can't get to.
- **Each step and warning is on the right day's sheet.** A hand-over is on the sheet of its day, and
  a duty or a warning is on that of each day that it touches. What comes after the last midnight is
  on the last day's.
- **Nobody absent is in any band or head count, or counts toward a ratio,** and no absent child is
  handed over. Everybody else keeps their lines and care notes. A line that loses everybody is gone,
  and with nobody absent the plan is unchanged. The rules above are about the plan that's left.
- **An absence never takes away a need for cover** from a child who is coming. On each of their
  lines they still need each role and adult, and the plan isn't sound while one of those adults is
  absent.

Making the bands and the list of problems is also proved never to panic. The rest, such as taking
out absent people and making the sheets, is proved to be right whenever it gives an answer. The
proofs assume a well-formed plan, such as one whose lines are in order and within the limits. That's
checked each time the text is read.

### What is only tested

Everything else is only tested, including the rules in the next section.

- **Reading the text** is tested by typing out generated trips and reading them back, and by
  examples. That includes matching names, roles, places and transports, working out where a journey
  starts, giving each day a sheet, and flagging lines. Generated inputs also check that punctuation
  after a place changes nothing, that an "except" is obeyed or flagged, and that a list of people is
  counted exactly or flagged.
- **The exact problems, bands and sheets** are compared with a slow, plain model, on generated trips
  with and without absences. That checks that an unsound plan gets no more problems than it should,
  which adults a hand-over names and whether it's marked unsafe, and the wording and order of care
  rows. Trips without absences also check a duty's place, duties with no children, the moves that an
  adult makes alone, and that Care, Role and Cover lines change no band, hand-over or other problem.
- **The rest of what an absence does** is tested by those trips and by examples. The plan that's
  left has the right groups, teams, roles, ratios and travel times, and asks for no more cover than
  was written. No hand-over or fix names an absent adult.
- **Privacy** is tested on generated inputs and by examples. A stray dash line is nobody's note,
  even after a fix. A team that no timed line names changes no word, and the timeline has no care
  notes.
- **The fixes** are tested on generated trips, where the model checks that no change of adults loses
  a child any cover. The page also tries out each rewritten line before it offers it.
- **The page** has examples for its wording, its drawing, saving and printing. They check that it
  says "All accounted for" only if there's no problem and no line is flagged. Each kind of problem
  is tried alone, in the checks, the timeline and the sheets.

## Its other rules

[SPEC.md](SPEC.md) is a short brief. These are the rules that it doesn't give.

### People

- Each comma, "and" or "&" starts a new name. Words that can't be placed are flagged, as in "Trip
  ratio: 1:4" or "4 boys 10 girls". So are an unknown name, a group with no children, a Care, Role,
  Cover or Absent line that names nobody, and an adult where only children belong or the reverse.
- In a Group or Adults line, a name that may not be one person is flagged, and counts as nobody
  until it's mended. That goes for "Ann; Bo", an adult called "2 parents", and a name with a tab
  between its words. It also goes for a name that ends in "children", "pupils" or "students" in any
  capitals, or whose last word is "boys", "girls", "kids", "parents", "helpers" or "adults" in lower
  case, with or without a full stop. A tab is only a space in a head count, or beside a comma, a
  colon or an "and".
- A second Adults or Absent line adds to the first, and so does one for the same group, team or
  role.
- An Adults, Group, Team, Role, Cover or Absent list that ends in a comma goes on in the next line,
  unless that's some other kind of line. Any that begins with a digit is a timed line.
- A team's name may be private, so it's shown only if some timed line names that team among its
  people. That counts even after "except", and even if they're all absent, but not on a line whose
  times or place can't be read. Any other team's care notes and cover still hold.

### Days and times

- Any words can follow a day's name. A heading is flagged if it doesn't seem to be the day after the
  last, if it has a timed line in it that names somebody on the trip, or if it follows a list that
  ends in a comma, as a child called Sunday would.
- A heading is also flagged if its day lies wholly before the first timed line, or wholly after the
  last has ended. A day that a night runs into isn't, and nor is any while there are no timed lines.
- A time that lacks the other end's am or pm is the nearer of the two that it could be, so "8pm-9"
  is an hour. If that would move a time with a leading zero, as in "09:00-10pm", the line is
  flagged. So are some nights that have only an "am", as the limits say.
- A span with no am or pm isn't read as a night if its end has no leading zero and could be later
  the same day, as in "15:30-6:00". It's flagged, with how to write each meaning. Midnight belongs
  to the next day, so "21:00-12:00" is a night that ends at noon.

### Timed lines

- Children need a line for every minute, including journeys and nights. While no line lists a child,
  all of the lines' time is a gap.
- Adults can be off duty, and move between lines by themselves. Lines for adults alone can lie
  outside the children's trip, and are still drawn, put on sheets and checked.
- Each line is a group of its own, so two lines at one place don't share their adults. The ratio is
  1:8 unless the text says otherwise.
- Somebody who is in two lines stays with the one that began first, or was written first.
- An adult who is late for a stay counts from when they arrive. One who is late for a journey has
  missed it, and follows by themselves. They stay late for the lines after it until they've caught
  up. Children who can't arrive in time are drawn where their line says.
- A journey with no "from" starts where those who are coming last were. If that says nothing, it
  starts where it would have with nobody absent.
- The lower-case word "except" is flagged in a place or a transport. Until it's mended, the place or
  transport ends before that word, and nobody is left out.
- A dash line is a note only if it follows a timed line, with nothing between them but dash lines
  and blank lines. Even a comment ends the notes. Any other dash line may be private, so it's
  flagged, and is on no sheet and no timeline. Apart from that, Care, Role, Cover and Absent lines
  can go anywhere.

### Places and transports

- A place or a transport is matched whole, whatever its capitals and with or without "the", so "by
  minibus" isn't "by school minibus". Commas and full stops at its end are dropped in any kind of
  line, so "Main St." is shown as "Main St".
- Only typed travel times count. The page doesn't guess a route by way of another place.
- A line that nothing uses is flagged, in case it's misspelled. That's a travel time with a place
  that no timed line is at, from or to, a ratio or cover for a place where no line stays, or cover
  for a transport that no journey uses. These can show while a trip is half typed.

### Care, roles and cover

- A care note is one line, as in `Care Amara, Ben: no nuts`, and an empty one is flagged. A Care box
  has a row for each Care line, in written order, and a row names its children one by one, in the
  order of the groups. A hand-over at midnight can repeat them on a sheet that has no box. The
  timeline has none.
- A role lists adults, as in `Role First aider: Ms Lee, Tom`, and their sheets give it. Only a Cover
  line can name a role. If a role has somebody else's name, it's the Role line that's flagged.
- A Cover line lists roles or adults, each of which has to be there. `Cover:` is for all children,
  `Cover for Chloe:` for some, `Cover at Museum:` for stays there, and `Cover by bus:` for such
  journeys. It has at most one of "for", "at" and "by", and no "except" after its colon.
- A stay where the ratio is "none" needs only that place's own cover. A gap or a line for adults
  alone needs none.
- A band has one "No cover" problem for each role or adult that it lacks, after the other problems
  of that minute. It names the children who need it, and the adult if it asks for one.

### Absences

- `Absent: Ben, Tom` names children and adults who aren't coming at all, and naming somebody twice
  is harmless. A group, a team, a role, "Everyone" or "all" is flagged there, but the list's good
  names still count. Words between "Absent" and its colon are flagged too, and then none of its
  names count.
- Other lines may still name absent people, and are read without them. No line is flagged just
  because an absence leaves it empty or unused.
- A timed line that loses all its children is one for adults alone. One that loses everybody isn't
  drawn or checked, and takes its notes with it. A slip in it is still flagged, and it still counts
  toward the limits, as absent people do.
- A group or a team keeps its name for those who are left, even if that's one child. A group with
  none left counts as 0 above the timeline.
- A Cover line that asks for an absent adult, even as one of "all", is a problem until it's changed,
  and that ends as in "Tom is absent." A role whose adults are all absent is still needed, and its
  problem doesn't name them. An absent child needs no cover.
- Absent people aren't in the counts above the timeline or in Follow, and get no sheet. Every sheet
  says "Absent: Ben, Tom" under its heading, with each name once, in written order.

### Fixes

- A change to a line is offered only if it makes something better, and nobody is worse off at any
  minute. For missing cover, that's a free adult who would meet it.
- A new line is only begun, for the teacher to finish. It may lack adults and cover, and may bring
  new problems. No fix of either kind loses a child any cover.
- A fix never adds anybody absent. It leaves absent adults on their line, in case they come after
  all.

### The timeline and the sheets

- The timeline is in order but not to scale, so that a short walk still has room for its label.
- A sheet titles a journey with both its ends, as in "School to Hostel by coach", so that it says
  where to meet. The timeline says "To Hostel".
- While there's anything to fix, each sheet and a printed timeline have a line such as "Draft: the
  itinerary has 2 things to fix." A sheet then lists its adult's problems, in the checks' order.

## Its limits

Each of these can hide a problem, a care note or a band, and the page won't say so.

- **The page can't know that a trip is unfinished.** One may simply stop at the hostel, with no
  heading for the next day.
- **Many people can still be counted as one.** Apart from head counts and the names that are flagged
  above, whatever is between two commas is one person, as "Ann Bo Cy", "Twelve Boys", "a dozen
  infants" and "about 30" each are. Check the counts above the timeline.
- **A list that ends in a comma swallows the next line,** if that's no other kind of line. After a
  Group line, "Absent Bo", "Care Ann epilepsy" or "Mon 14 June" becomes a child's name, and is shown
  as one.
- **A "#" makes a comment only at the start of a line.** Later in a line, what follows it is colored
  as a comment but is read. It can count as an adult, change a place or a transport, or be printed.
- **A place or a transport that's written another way is another one,** without the first's ratio or
  cover. That goes for "mini-bus" and "minibus", or "Lake (north)" and "Lake".
- **A transport after the colon is only a note.** "Cover by bus" doesn't hold for "to Hut: by bus".
- **An outing that's written as a journey has none of its place's ratio or cover,** however long it
  is, as in "9:00-12:00 Owls go to Lake".
- **A Care line has one note.** "Care Ann: inhaler, Bo: no nuts" is all Ann's, so Bo's adult gets
  none.
- **A team takes in another as it stands at that line.** A child who's added to the other further
  down doesn't get this team's care notes or cover.
- **"with everyone" means the adults,** even on a line with no children. If it's the last line, the
  children's trip ends before it.
- **An afternoon without "pm" is read as the small hours.** So an adult's "2:00-3:00" doesn't clash
  with their afternoon's duty.
- **A skipped day can be missed.** Dates aren't compared, nor "Monday" with "Day 3", and a heading
  such as "Wednesday (moved from Tuesday)" is taken for Tuesday.
- **An absence can move the start of a journey that has no "from",** and so which travel time is
  checked.
- **A printed timeline leaves out the bands that don't fit across the paper,** without a warning.
  Upright A4 holds seven groups side by side, and ten fit if it's turned sideways.
- **A sheet's second page has no name, day or "Draft",** so a loose one can have a hand-over and
  care notes without saying whose they are.

These are known faults that the page does show.

- **A heading that mentions a second weekday can be wrongly flagged,** as "Tuesday (same groups as
  Monday)" is. It's taken for whichever of them comes first in the week.
- **A gap's fix can leave out a child whom it names.** "Add Bats and Ann" on a line for "Owls except
  Ann" still leaves Ann out, and her gap stays flagged.
- **A gap's fix can put children at another group's place.** Its new line has all of the gap's
  children where the first of them last was, and the others are then flagged if they can't get there
  in time.
- **Times with only an "am" at their end are refused if they start in the evening or at midnight,**
  as "9-7am" and "12-1am" do. Give the start an am or a pm too.
- **A list can't go on with a head count.** After "Group Owls: Ann, Bo,", a line that says "6
  children" is flagged as a timed line. Write it as a second "Group Owls" line.
- **A sheet can give the same sentence twice,** as when two groups make the same move and it has no
  travel time. The checks and the band repeat it too, and it counts as two things to fix.

The rest are about size and speed.

- It keeps one trip at a time, of up to 100 days, 1,000 people and 1,000 timed lines. A long text is
  checked when the typing pauses: 120 children and 330 lines took about a third of a second.
- It can be slow near those limits. 960 children in 975 lines took about 15 seconds to check, and
  1,000 lines that all clash took a minute, as they would at each reload. Giving each of 960
  children a Care line and a Cover line took the check and all 240 sheets from 17 seconds to 44. For
  120 children it made little difference, and absences made none that showed with 950.
- Fix… can freeze the page well inside those limits. With 120 children and 22 adults its menu took 6
  seconds, and 28 when a night was pasted twice. With 240 children and such a night, it took 168.
- Open takes text files of up to 2,000,000 bytes, and says that a larger one is too large. Save
  still writes a larger one, and warns that it won't open here. A file of nearly that size took 5 to
  10 seconds to show.

## For a programmer

A change has to pass the first two of these. The tests need Chromium.

    stet prove --thorough
    stet test --thorough --scripts
    stet release                      # writes the site to site/dist

The code is in site/src. `document.stet` holds the text, `trip.stet` derives the rest, and `views/`
shows it. These folders have no state:

- `reading/` turns the text into a plan. `statements.stet` sorts the lines, and `reader.stet` has
  each kind read in turn. Its last step is `rules/absence.stet`, which takes out the absent people.
- `rules/` weaves the plan into bands, and finds their faults.
- `report/` puts those into words and sheets. There `fixes.stet` proposes changes, `edits.stet`
  writes them into the text, and `harm.stet` decides which are offered.
- `drawing/` lays out the bands.
- `testing/` has the helpers that the tests share. Start a test's itinerary with `trip`, which
  numbers your lines from 1.

The claims are in `rules/` and `report/`. `rules/soundness.stet`, `can_reach`,
`testing/model.tests`, and the spec functions that end `rules/cover.stet`, `rules/absence.stet` and
`report/days.stet` state the rules again on purpose. Don't merge them with the code that they check.

The page uses Stet's look, code field, panes, tabs, menus, dialog, toasts, tooltips, file button and
icons. It leaves three parts that might have fitted. `data_table` is for rows to sort and filter,
and a day sheet is a fixed list for paper. `zoomable` would scale the timeline's words, which need
to wrap. A plain select does for Follow in place of `combobox`, since it lists children by group.
