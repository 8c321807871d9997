# Reviews

## 2027-01-09, of 2534f75

Two small bugs. I found none in the search, the ranking, the linked figures, the band or the CSV.

### What I tried

It was all on the built page, in Chromium.

- About 1,700 random steps with the form, the examples, the ticks, the finalists, the seams, the
  suggestions and Back. After each, I compared the form, the finalists' order, the seams, the steps,
  the table, the readout and the CSV with a separate model in exact fractions. Nothing differed.
- Dead ends in five subjects, a single period, all 51 years by month, four joins, and a pick of each
  of the 35 editions from the catalog. None of the random steps took as much as half a second.
- Dragging the years against each other and going Back, the keyboard on the lists and the chart, a
  phone's width, and addresses with nonsense in them.
- Each yearly change within an edition that falls exactly on a half, and changing the frequency and
  then changing it back.

### Bugs

**1. A yearly change that falls on a half can be rounded down, depending on "Link by".**

- *Input:* from the opening search, open the fourth finalist, CON-V78 → CON-V01 → CON-V09 → CON-V16.
  Set "CON-V09 takes over in" to 2011 Q3, and read 2011 Q2 in the table or on the chart.
- *Right answer:* +1.2%. Both 2010 Q2 and 2011 Q2 come from CON-V01, which published 4,000 and 4,046,
  so the change is exactly 1.15% under any factor. README.md says that changes are rounded "with a
  half going away from zero".
- *What it did:* "Yearly change" and "On a year earlier" both say +1.1%. Linked by one year or one
  period, the table says +1.2%.
- *Another case:* CON-V00's Sep 2007 is exactly 6.25% up on the year, from 2,704 to 2,873. The readout
  says +6.3% by the whole overlap, but +6.2% by the other two methods, at
  `?frequency=monthly&from=2006-01&to=2010-12&chain=CON-V00.CON-V09&moves=CON-V00_CON-V09_2007-12`.

**2. A look at the annual figures halves a chosen "Least overlap".**

- *Input:* from the opening search, set "Least overlap" to 8 quarters. Press "Annual", and then
  "Quarterly".
- *Right answer:* 8 quarters. Both frequencies offer two years, and README.md says that a change of
  frequency keeps a chosen overlap "as nearly as it can". It also listed as proved that the overlap
  stays at least as long, up to three years.
- *What it did:* it showed 2 years, and then 4 quarters. In the same way, 24 months comes back as 12.
  No finalist changes in today's catalog, where no two editions share from one year to just under two.

### For the owner to decide

README.md gives each of these as a rule, so they aren't bugs.

- **Should a moved seam survive a visit to annual figures?** Link by one period, and move seam A to
  2002 Q3. Press "Half a century of harvests", which is annual but on another subject, and then
  "Thirty years of building". The seam is now in 2002 Q1, and 1996 Q1 has gone from 9439.05 to
  9618.29. The card gives the new date, but nothing says that it isn't the one that was picked.
- **Should an overlap of four or five years survive a change of frequency?** Annual construction with
  5 years finds nothing. Press "Quarterly" and then "Annual", and it has become 3 years. Two chains
  are now offered, and the first rests on an overlap of four.
- **Should "Compare" mix price bases?** This is README.md's open question. For "Half a century of
  harvests" it compares one finalist, leaves one out, and says so. The ticket asks for all of them,
  but leaving it out seems the safer reading of the brief.
