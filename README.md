# Headcount

A school trip itinerary writer. Type where each group goes, when and with which adults, and the page
draws the trip as a braid: a thread for each child, in bands that part and merge. It underlines any
moment when children are unaccounted for or short of adults, or somebody can't reach their next stop
in time. Each adult gets a printable sheet for each day, which says whom they receive and hand over.

```
Adults: Ms Lee, Tom
Group Foxes: Amara, Ben, Chloe
Group Owls: 8 children
Ratio: 1:8
Travel School to Museum: 20 min

Monday
9:00-9:20 Everyone from School to Museum by bus with all
9:20-11:00 Foxes at Museum with Ms Lee: fossils
9:20-11:00 Owls at Museum with Tom
```

The page opens on a three-day example with three things to fix, and its Guide tab has the whole
notation. Click a band or a problem to go to its line, choose **Fix…** for changes that would help,
or **Follow** one person's thread. The text stays in the browser, and can be saved as a file.

It's written in Stet, whose pages are experimental. It has been tried only in Chromium.

    stet run --watch                  # serves it at http://127.0.0.1:8080
    stet prove --thorough
    stet test --thorough --scripts    # needs Node 22.15 or later, and Chromium
    stet release                      # writes the site to site/dist

## The rules that it keeps

These are proved for every plan, in [site/src/rules](site/src/rules). The proofs start from the plan
that the text was read into, and are about calls that return.

- **Every child is in exactly one place or journey, or it's flagged.** At each minute from the trip's
  first line to its last, each child is in exactly one band. A child who is in no line then is
  flagged as a gap, and anyone who is in two lines as a clash.
- **Head counts survive every split and merge.** The bands at any minute add up to all the children.
  As many leave a band, and enter it, as it holds, except at the trip's two ends.
- **An adult counts toward only one group at a time,** and not before they could have got there from
  their last line. One who is free and on time does count.
- **Too few adults is flagged,** at every minute that a line has more children than its ratio allows
  for the adults who count.
- **A move that can't be made is flagged,** for a child or an adult. So is a journey that's shorter
  than its travel time, and a move whose travel time nobody gave.
- **No hand-over is left out.** The children that an adult receives or hands over, where one of their
  bands starts or ends, are just those who come from or go to a band without that adult.

These are only tested:

- Reading the text, which includes working out where a journey starts, and looking up a place's ratio
  or a travel time.
- That there are no false alarms. Gaps, clashes and shortages are compared with a plain model on
  generated trips, and travel problems on examples.
- The wording and times of problems, and putting the hand-overs in order on the sheets.
- The drawing, the suggested fixes, saving, printing and everything else that the page does.

## What it decides where the brief is silent

- Children need a line for every minute, including journeys and nights. Adults can be off duty, and
  move between lines by themselves.
- Each line is a group of its own. Two lines at one place don't share their adults.
- Somebody who is in two lines stays with the one that began first, or was written first.
- An adult who is late for a stay counts from when they arrive. One who is late for a journey has
  missed it. Children who can't arrive in time are flagged, but are drawn where their line says.
- Only typed travel times count. The page doesn't guess a route by way of another place.
- The ratio is 1:8 unless the text says otherwise. A place's own ratio doesn't apply to journeys.
- The timeline is in order but not to scale, so that a short walk still has room for its label.
- It keeps one trip at a time, of up to 100 days, 1,000 people and 1,000 timed lines. A long text is
  checked when the typing pauses: 120 children and 330 lines took about a third of a second.

## The code

In site/src, `reading/` turns text into a plan, `rules/` weaves that into bands and finds their
faults, `report/` puts them into words, sheets and fixes, and `drawing/` lays them out. None of those
has any state. `document.stet` holds the text, `trip.stet` derives the rest, and `views/` shows it.

It uses Stet's look, code field, panes, tabs, menus, dialog, toasts, tooltips, file button and icons.
It leaves three parts that might have fitted. `data_table` is for rows to sort and filter, and a day
sheet is a fixed list for paper. `zoomable` would scale the timeline's words, which need to wrap.
A plain select does for Follow in place of `combobox`, since it lists the children by group.
