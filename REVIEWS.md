# Reviews

Bugs 1, 2, 8 and 9 have since been fixed, and the owner's points 1, 2 and 13 settled. The rest stand.
README.md's limits give what's left of bug 2, and each finding that can hide a problem, a care note or
a band.

## 9 January 2027, at 94b02c1

All of this was seen in the built page, in Chromium.

I tried odd names, places, times and headings, absences against the other rules, fixes and their
Undo, reloading, two tabs, New, Save and Open, printing, and 1,000 people in 1,000 lines (3 seconds).
Generated two-day trips with cover and absences agreed with a model of my own, on the verdict and,
for the 346 that were sound, on every hand-over and Care box. 350 garbled itineraries caused no
panic. I found nothing against a proved rule, and no lost text.

### Bugs, worst first

**1. A comma or a full stop after a transport or a place turns off its cover and ratio, unflagged.**

```
Adults: Yan, Zed, Wes
Group Owls: Ann, Bo, Cy
Role Driver: Zed
Cover by minibus: Driver
Travel Hut to Lake: 20 min
Monday
9:00-9:20 Owls from Hut to Lake by minibus with Zed
9:20-9:40 Owls to Hut by minibus, with Yan
```

- Right: "Driver needed for Owls on the way to Hut", as without the comma, or else a flag on the
  line. The journey is by minibus and has no driver. README.md says that Cover holds for journeys by
  that transport, and that words that can't be placed are flagged.
- Seen: "All accounted for". The same with `Owls to Hut with Yan by minibus.`

```
Adults: Yan, Zed
Group Owls: Ann, Bo, Cy
Group Bats: Di
Role Lifeguard: Zed
Cover at Lake: Lifeguard
Ratio at Lake: 1:2
Monday
9:00-10:00 Bats at Lake with Zed
9:00-10:00 Owls at Lake, with Yan
```

- Right: "Too few adults" and "No cover" for the Owls, as without the comma, or else a flag.
- Seen: "All accounted for". (In a trip where they go on elsewhere, "No travel time" gives it away.)

**2. Many children are counted as one, unflagged.**

```
Adults: Yan
Group Owls: twelve boys, ten girls
9-10 Owls at Hut with Yan
```

- Right: a flag on the Group line, or 22 children with too few adults. README.md says that a name
  that may not be one person is flagged, and 22 children with one adult breaks the ratio of 1:8.
- Seen: "All accounted for" and "2 children, 1 adult, 1:8". It's "1 child" and "All accounted for"
  with `about 30 kids`, and with nine names parted by tabs, as pasted from a spreadsheet's row.

**3. Fix… freezes the page for minutes when a line is pasted twice.**

The trip has 10 groups of 24 children, 40 adults, and three days at one place. Each day has
`08:00-09:00 Everyone at Camp with all`, ten hours in which each group has an hourly line with three
adults, and `19:00-21:00 Everyone at Camp with all`. Each of the two nights is
`21:00-08:00 Everyone at Camp with` 30 adults by name. That's 322 lines, and is checked in under a
second. Write the first night's line twice, and click Fix… on the one clash.

- Right: a menu within seconds. The trip is well inside README.md's limits.
- Seen: the page froze for 168 seconds, and then offered 630 fixes. With 120 children and 22 adults,
  15 of them on at night, it took 28 seconds, where README.md gives 6 for that size.

**4. A heading that mentions another weekday can be taken for that day.**

```
Adults: Yan
Group Owls: Ann
Monday
9:00-24:00 Owls at Hut with Yan
Tuesday (same groups as Monday)
0:00-10:00 Owls at Hut with Yan
```

- Right: "All accounted for". The days are in order, and README.md lets any words follow a day's name.
- Seen: the heading is flagged with "Give every day a heading, in order". So is
  `Sunday (pack for Monday)` after `Saturday`. And with `Wednesday (moved from Tuesday)` in its place
  it reads "All accounted for", though a whole day has no lines and should be flagged.

**5. A fix adds only some of the children whom it names.**

```
Adults: Yan, Zed, Wes
Group Owls: Ann, Bo, Cy
Group Bats: Di
Monday
9-10 Owls except Ann at Hut with Yan
10-11 Everyone at Hut with Yan
```

- Right: "Add Bats and Ann on line 5" puts Di and Ann on that line, or isn't offered.
- Seen: it writes `Ann, Di, Owls except Ann`, which leaves Ann out. Her gap is still flagged.

**6. Times with only an "am" at their end are refused.** Try `9-7am Owls at Hut with Yan`, or
`10-12am`, `11:30-12:30am` or `12-1am`.

- Right: 21:00-07:00, 22:00-00:00, 23:30-00:30 and 00:00-01:00. README.md says that a time that lacks
  the other end's am or pm is the nearer of the two that it could be, and `9pm-7` is read that way.
- Seen: each is flagged with "This doesn't end after it starts", and isn't drawn.

**7. A group's list can't go on with a head count.** Try `Group Owls: Ann, Bo,` and then `6 children`
in the next line.

- Right: 8 children. The Guide says that a list that ends in a comma can go on in the next line.
- Seen: 2 children, and the second line is flagged with "Begin with a start and an end".

### For the owner to decide

Each of these could hurt somebody, but may be what you want. README.md or the Guide names the first
six.

1. **An absent adult's cover lapses.** With `Cover for Ann: Zed` and `Absent: Zed`, it reads "All
   accounted for" while Ann is without him. Should it be flagged until somebody takes his place?
2. **A dash meant for a Care line can still be public.** Under a timed line, write
   `Care Ann - epilepsy` with no colon, and then `- tablets at noon`. The first is flagged, but the
   second is on the timeline and the sheets. The same happens if a Care line runs over two lines. With
   an Absent line between a good Care line and its dash, nothing is flagged at all.
3. **A transport spelled two ways loses its cover.** In bug 1's first trip, `by mini-bus` or
   `by minibus (Yan driving)` on the way back also reads "All accounted for".
4. **A trip that stops at the hostel** at 21:00, with no night or way home, reads "All accounted for".
5. **A trailing comma swallows the next line.** After `Group Owls: Ann, Bo, Cy,`, the line
   `Absent Bo` or `Mon 14 June` becomes a fourth child, unflagged.
6. **An absence can move a journey's start.** Di is at the Lake and Zed at School, before
   `10:00-10:20 Di to Hut with Zed`. With `Absent: Di`, Zed's sheet says "School to Hut", and a sound
   trip gains a "No travel time".
7. **A team's second line doesn't reach a team made from it in between.** With `Team Veggies: Ann`,
   `Team Diets: Veggies, Bo`, `Team Veggies: Cy` and `Care Diets: own lunch`, Cy has no care note, and
   nothing is flagged.
8. **An adult's afternoon without "pm" is read as the small hours.** `2:00-3:00 Yan at Shop`, while Yan
   alone has the Owls from 9:00 to 15:00, reads "All accounted for", with the Shop drawn at 02:00.
9. **A sheet's second page has no name, day or "Draft".** The example's 15 sheets take 21 pages of A4,
   and a loose page can have a hand-over and care notes on it.

## 9 January 2027, a second review, at 29c4ce5

All of this was seen in the built page, in Chromium. The program hasn't changed since the review
above, so its findings stand, and the numbers here go on from its own.

I tried teams against care notes and absences, comments, clauses in odd orders, the words on sheets,
printed timelines, dark mode, a phone's screen, a frozen tab, full storage, wrong files, and the speed
of typing (under 0.2 seconds a key, with 240 children). In 150 generated trips no bands overlapped,
and each of 142 fixes changed just one line. 360 edits made with Follow on and Fix… opened caused no
panic. I found nothing against a proved rule, and no text was lost without a warning.

### Bugs, worst first

**8. A team that's named only in a Care line is put on the timeline and on other adults' sheets.**

```
Adults: Yan, Zed
Group Owls: Ann, Bo, Cy, Di, Ed
Team Epileptics: Cy
Care Epileptics: tablets at noon
Monday
9-10 Owls except Cy at Hut with Yan
9-10 Cy at Lake with Zed
```

- Right: the bands are "Owls except Cy" and "Cy", as written. No timed line names the team, and the
  Guide says both that "a team is only a short way to name some children" and that a Care line is the
  place for anything private.
- Seen: the timeline has "Owls except Epileptics" and "Epileptics". Yan never has Cy, but his sheet
  says "Owls except Epileptics" too, right under the names of the other four. Add
  `Team Bedwetters: Zain` and `Care Bedwetters: wake at 23:00` to the example, and its gap becomes
  "Nothing is planned for Bedwetters."
- A band can also get another team's name. With `Group Owls: Ann, Bo, Cy`, `Group Bats: Di`,
  `Team Climbers: Ann, Bo`, `Team Divers: Ann, Bo, Di` and `Absent: Di`, the line
  `9-10 Divers at Lake with Yan` is drawn as "Climbers". README.md says that a team keeps its name for
  those who are left.

**9. An "except" after a transport or a place is ignored, unflagged.**

```
Adults: Yan, Zed, Wes
Group Owls: Ann, Bo, Cy
Travel Hut to Lake: 20 min
Monday
9:00-10:00 Owls at Hut with Yan
10:00-10:20 Owls to Lake by bus except Ann with Yan
10:20-11:00 Owls at Lake with Yan
```

- Right: "Nothing is planned for Ann", as with `Owls except Ann to Lake by bus`, or else a flag on the
  line. SPEC.md has every gap flagged, and README.md says that words that can't be placed are too.
- Seen: "All accounted for". Yan's duty is titled "Hut to Lake by bus except Ann", and counts 3
  children. `9-10 Owls at Hut except Ann with Yan` as the only timed line does the same. So does an
  adult: at `Ratio: 1:1`, `Owls from Hut to Lake with all by bus except Wes` has "All 3 adults".

**10. What follows a "#" in a line is shown as a comment, but is read, and can count as an adult.**

```
Adults: Yan  # Zed and Wes may come
Group Owls: 12 children
Monday
9-10 Owls at Hut with all: lunch  # Owls no. 3 is on free meals
```

- Right: "Too few adults", since Yan is alone with 12 children, or else a flag on line 1. The editor
  colors everything from the "#" on as a comment, and the Guide says that a "#" line is ignored.
- Seen: "All accounted for" and "12 children, 2 adults". There are sheets for "Yan # Zed" and "Wes may
  come", and the remark about free meals is on both and on the timeline. In bug 1's first trip,
  `Owls to Hut with Yan by minibus # booked` loses its Driver cover too.

**11. A printed timeline leaves out every group after the seventh.** Write `Adults: A1, A2` and so on
to `A10`, then `Group 1: 6 children` to `Group 10: 6 children`, then `Monday`, and for each group a
line like `10-11 Group 1 at Museum with A1`. Print the timeline on upright A4.

- Right: all ten bands on paper, or a warning. Sixty children in sixes is an ordinary trip.
- Seen: the paper ends after Group 7, and no other page has the rest. So 18 children and 3 adults have
  no band. With eight groups, the last loses all its words. Ten do fit if the paper is turned sideways.

**12. The fix for a gap moves children to another group's place.**

```
Adults: Yan, Zed, Wes
Group Owls: Ann, Bo, Cy
Group Bats: Di
Travel Hut to Lake: 20 min
Monday
9-10 Owls at Hut with Yan
9-10 Bats at Lake with Zed
10:10-11 Owls at Hut with Yan
10:10-11 Bats at Lake with Zed
```

- Right: a line for the Owls at the Hut and one for the Bats at the Lake, where each is before and
  after the gap, or no offer. README.md lets a new line lack adults and cover, and nothing else.
- Seen: the only offer is "Add a line for Everyone at Hut". It adds two problems that no adult can
  mend: "Bats can't reach Hut by 10:00" and "Bats can't reach Lake by 10:10".

**13. A sheet can give the same warning twice.** With bug 12's first three lines and `Monday`, write
`9-10 Owls at Hut with Yan`, `9-10 Bats at Hut with Zed` and `10-11 Everyone at Lake with Yan`.

- Right: one warning. README.md says that a sheet lists each of its warnings once.
- Seen: Yan's sheet has "10:00–11:00 Nothing says how long it takes from Hut to Lake, so that can't be
  checked." twice. The checks and the band repeat it too, and it counts as 2 things to fix.

### For the owner to decide

Each of these reads "All accounted for", and could hurt somebody, but may be what you want.

10. **An outing that's written as a journey has none of its place's rules.** With a 20-minute travel
    time, `Ratio at Lake: 1:2` and `Cover at Lake: Lifeguard`, the line
    `9:00-12:00 Owls go from Hut to Lake with Yan: swimming` needs neither, so long as some other line
    stays at the Lake. Should a journey that's far longer than its travel time be flagged?
11. **A transport after the colon has no cover.** `Owls to Hut with Yan: by bus` is drawn just as
    `Owls to Hut by bus with Yan` is, but `Cover by bus: Driver` doesn't hold for it.
12. **Two children's notes on one line both go with the first.** With `Care Ann: inhaler, Bo: no nuts`,
    Ann's adult gets both, and the adult who has Bo gets no Care box.
13. **A line that's turned off with "#" gives its dashes to the timed line above.** That may be another
    group's, whose adult then gets the note. Turning off a Care line puts its dash on the timeline.
14. **"with everyone" means the adults,** even on a line that has no children. If the last line is
    `15-16 Yan to School by coach with everyone`, the children's trip ends at 15:00, and three adults
    go home without them.
15. **A skipped day is missed if the headings are of two kinds,** as with `Monday 14 June` and then
    `Day 3`. Dates aren't compared either, so `Tuesday 22 June` can follow `Monday 14 June`.
