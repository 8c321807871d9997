# Reviews

## 2027-01-09, of 2534f75

Two small bugs. I found none in the search, the ranking, the linked figures, the band or the CSV.

### What I tried

It was all on the built page, in Chromium.

- About 1,700 random steps with the form, the examples, the ticks, the finalists, the seams, the
  suggestions and Back. After each, I compared the form, the finalists' order, the seams, the steps,
  the table, the readout and the CSV with a separate model in exact fractions. Nothing differed.
- Dead ends in five subjects, a single period, all 51 years by month, four joins, and a pick of each
  of the 35 editions from the catalog. None of the random steps took as much as half a second.
- Dragging the years against each other and going Back, the keyboard on the lists and the chart, a
  phone's width, and addresses with nonsense in them.
- Each yearly change within an edition that falls exactly on a half, and changing the frequency and
  then changing it back.

### Bugs

**1. A yearly change that falls on a half can be rounded down, depending on "Link by".**

- *Input:* from the opening search, open the fourth finalist, CON-V78 → CON-V01 → CON-V09 → CON-V16.
  Set "CON-V09 takes over in" to 2011 Q3, and read 2011 Q2 in the table or on the chart.
- *Right answer:* +1.2%. Both 2010 Q2 and 2011 Q2 come from CON-V01, which published 4,000 and 4,046,
  so the change is exactly 1.15% under any factor. README.md says that changes are rounded "with a
  half going away from zero".
- *What it did:* "Yearly change" and "On a year earlier" both say +1.1%. Linked by one year or one
  period, the table says +1.2%.
- *Another case:* CON-V00's Sep 2007 is exactly 6.25% up on the year, from 2,704 to 2,873. The readout
  says +6.3% by the whole overlap, but +6.2% by the other two methods, at
  `?frequency=monthly&from=2006-01&to=2010-12&chain=CON-V00.CON-V09&moves=CON-V00_CON-V09_2007-12`.

**2. A look at the annual figures halves a chosen "Least overlap".**

- *Input:* from the opening search, set "Least overlap" to 8 quarters. Press "Annual", and then
  "Quarterly".
- *Right answer:* 8 quarters. Both frequencies offer two years, and README.md says that a change of
  frequency keeps a chosen overlap "as nearly as it can". It also listed as proved that the overlap
  stays at least as long, up to three years.
- *What it did:* it showed 2 years, and then 4 quarters. In the same way, 24 months comes back as 12.
  No finalist changes in today's catalog, where no two editions share from one year to just under two.

### For the owner to decide

README.md gives each of these as a rule, so they aren't bugs.

- **Should a moved seam survive a visit to annual figures?** Link by one period, and move seam A to
  2002 Q3. Press "Half a century of harvests", which is annual but on another subject, and then
  "Thirty years of building". The seam is now in 2002 Q1, and 1996 Q1 has gone from 9439.05 to
  9618.29. The card gives the new date, but nothing says that it isn't the one that was picked.
- **Should an overlap of four or five years survive a change of frequency?** Annual construction with
  5 years finds nothing. Press "Quarterly" and then "Annual", and it has become 3 years. Two chains
  are now offered, and the first rests on an overlap of four.
- **Should "Compare" mix price bases?** This is README.md's open question. For "Half a century of
  harvests" it compares one finalist, leaves one out, and says so. The ticket asks for all of them,
  but leaving it out seems the safer reading of the brief.

## 2027-01-09, of 5e3f8e6

Two more small bugs, both to do with unticked editions. I found no wrong figure. The code hasn't
changed since the review above, so its bugs still stand, and I looked where it didn't.

### What I tried

It was all on the built page, in Chromium.

- What's drawn, for 1,500 random chains with random methods and moves, spread over the four modes. I
  read the lines, the band, the axes, the seams, the overlaps, the ribbon and the timeline's used
  bars back from the page, and compared them with the CSV and editions.csv. Nothing differed.
- The wording of 4,000 random dead ends in all six subjects, against a separate model of what each
  edition covers. Each had a suggestion, and I found no reason that was false. "Settle for", "Allow"
  and a plain "Bring back" were always the smallest change.
- Sorting the figures by each column, paging, copying the source note after each kind of change, and
  searching, filtering and sorting the catalog.
- About 1,200 searches at eleven widths from 320 to 1,920 pixels. No card's columns, seam's labels or
  years ran together, and the page never scrolled sideways.
- Pressing things twice, Back after using only the keyboard, touch on the chart, dark mode and high
  contrast.

### Bugs

**1. Unticking an edition moves the list, so a second click unticks a different one.**

- *Input:* on the opening page, in a window of 1,280 by 900, scroll until CON-V00's box under "Every
  edition" is halfway down. Click it. Wait a moment, and click again without moving the pointer.
- *Right answer:* CON-V00 is ticked again, and the four finalists are back. A second click on a box
  undoes the first, and it's the plain way to see what one edition changes.
- *What it did:* the first click moved the list up by 47 pixels, and the second unticked CON-V01.
  With both out, the page says "Nothing covers all 120 quarters."
- *Another case:* CON-V08's box moves down by 68 pixels, and the second click also unticks CON-V01.
  That leaves a chain on offer, and the line that names the two is far above the window. Over six
  editions, three windows and three scroll positions, 29 of 54 tries unticked another edition. The
  largest jump was 473 pixels.

**2. A dead end's only suggestion can bring back an edition that has nothing in the wanted period.**

- *Input:* quarterly retail sales in current prices, 1980 Q1 – 2009 Q4, with RET-C85 and RET-C15
  unticked: `?subject=retail&basis=current&from=1980-Q1&to=2009-Q4&without=RET-C85.RET-C15`.
- *Right answer:* a suggestion that leaves RET-C15 out. README.md says that one "only brings an
  edition back if it has to". RET-C85 alone covers 1985 Q1 – 2009 Q4, which is all that the catalog
  has of that period, and RET-C15 only starts in 2015.
- *What it did:* the one button is "Bring back RET-C85 and RET-C15, and use quarterly figures for
  1985 Q1 – 2025 Q4". It does name both. Pressing it ticks both, and opens RET-C85 → RET-C15, so the
  figures for her years are rescaled to the edition that she'd left out.

### For the owner to decide

- **Should a dead end blame an untick that isn't the obstacle?** Ask for monthly, inflation-adjusted
  exports with EXP-C75 unticked. It says "EXP-C75 has one, but you've left it out." Tick it again,
  and there's still nothing, since "it's in current prices". Both are true, but the first sends her
  to undo a choice for no gain. It happens with the limit on joins too.
- **Should a pick from the catalog say that it shows only part of an edition?** RET-V10 is listed as
  2010 to 2025, and is plotted for Jan 2010 – Mar 2020, its longest run without a gap. The heading
  gives those dates, but neither the page nor README.md says that a pick stops at a gap.
- **Should the page work in high contrast?** Nothing asks for it. With forced colors, the timeline
  under "Every edition" has no bars, the chart has no overlaps, and the open finalist's "3 joins" is
  white on white.
