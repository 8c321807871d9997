# Series That Span the Years

Say that you need thirty years of quarterly construction output, but the statistic has been
redefined three times. This page searches a catalog for the made-up country of Ardmark, stitches the
old series to the new, shows how well they fit, and gives you the result as a CSV file.

- An *edition* is one version of a statistic, published for some years under one definition. It has
  a code, such as CON-V08, and a *price basis,* which is inflation-adjusted or current prices.
- A *chain* is a run of editions, from older to newer, that covers your period between them.
- A *seam* is where one edition of a chain gives way to the next. A chain with three seams is said
  to have three *joins.*
- An *overlap* is the periods that two editions both have. The older is rescaled by a *factor* to
  meet the newer there, and the *mismatch* says how far apart they still are.
- A seam's *step* is the growth that it makes up, beyond the older edition's own.
- A *finalist* is a chain or a single series that answers your search. A search with none is a
  *dead end.*

## Get thirty years of construction

It's a web page with no server, written in Stet, and needs Node 22.15 or later to build. Stet's
pages are experimental, and this one has only been tried in Chromium. From this folder, run:

    stet run

Open http://127.0.0.1:8080. The form starts on the search that you want, which is construction
output, quarterly and inflation-adjusted, for 1996 Q1 – 2025 Q4. The page says "4 chains cover all
120 quarters." and lists them:

| Rank | Chain | Worst mismatch |
|-|-|-|
| 1 | CON-V78 → CON-V00 → CON-V08 → CON-V16 | Close 0.66% |
| 2 | CON-V78 → CON-V00 → CON-V09 → CON-V16 | Fair 1.45% |
| 3 | CON-V78 → CON-V01 → CON-V08 → CON-V16 | Poor 2.51% |
| 4 | CON-V78 → CON-V01 → CON-V09 → CON-V16 | Poor 3.03% |

The first is open, and is plotted with its seams at 2000 Q1, 2008 Q1 and 2016 Q1. Scroll down to
"The figures" and press "Download CSV". You get construction_constant_1996-Q1_2025-Q4.csv, which has
a line for each quarter. These are its header and the lines on either side of the first seam:

    period,linked,unit,edition,published,rescaled_by,change,seam,lowest,highest
    1999-Q4,11244.68,million crowns at 2020 prices,CON-V78,4015,2.80066677,-1.81,,10611.89,12314.59
    2000-Q1,11321.67,million crowns at 2020 prices,CON-V00,6668,1.69791060,0.68,A,10684.55,12348.33

Your series is `linked`, which is `published` times `rescaled_by`. `change` is in percent on the
period before, and `lowest` and `highest` give the *band* within which all four finalists fall.
"Copy source note" gives you a few paragraphs on how the series was made.

From there you can open another finalist, compare it with the others, choose another *method* of
linking, *move* a seam on its card, or untick an edition that you don't trust. The examples under
the form show the main rules at work, and [the rules](#the-rules) are all given below.

## What's proved, and what's only tested

What's proved holds for any catalog and any search. The four rules of the brief, SPEC.md, are all
proved:

1. An offered chain covers every requested period exactly once, from an edition that has a figure
   for it, and covers no other period.
2. Current prices are never linked to inflation-adjusted ones, nor one subject to another.
3. Editions without an overlap are never joined. They have to share at least your "Least overlap",
   which is never under two periods.
4. A quarter with a missing month is missing, and any other is the sum of its three months. The same
   holds for years, and no period is ever split.

The proofs take an edition's subject, price basis, year and figures as the catalog gives them. They
start from the search that the page passes in, and end at the values that it gets back, so for a
card, a line or a button, what's proved is the calculation behind it. The search is proved always to
end. Only it, the relinking and the linked figures are proved never to crash, and the other proofs
say what's true of an answer if there is one. Factors and linked figures are floats, good to about
16 digits, while mismatches, steps and every change that's written out are exact until they're
rounded.

The rest goes by subject, each with the files in site/src that hold its claims.

**Finding and ranking** (search, ranking). It's proved that every chain that keeps the rules and
fits your search is offered, and no other. To fit, it keeps to your subject, frequency, price basis
and limit on joins, and uses nothing that you unticked. Editions are joined from older to newer, so
none is used twice, and until you move a seam, each goes as far back as it can. The finalists are in
the order that the rules give. Of two with as many joins, with their seams lined up from worst to
best, one that's better at some seam and worse at none ranks higher. As long as no two editions
share a code, no chain is offered twice, and the order owes nothing to the catalog's.

**Linking** (link, chain). It's proved that the overlap, the mismatch, the factor under each method
and each edition's scale are as the rules define them. Rescaling keeps figures positive and makes
the two totals agree to 14 digits, and an edition that was only rebased has no mismatch. The linked
series has one point for each period, in order, which is its edition's figure times that edition's
scale. Calling a mismatch close, fair or poor is only tested.

**Seams and moves** (seams, chain, linking). It's proved that there's a seam at each change of
edition and nowhere else, and that its card offers just the periods that the rules allow. A seam is
where you moved it if that fits, and otherwise in its usual place. Whatever the method and the
moves, a chain keeps the four rules above, its editions, its period and its mismatches, and every
edition supplies something. Picking a period or putting the seams back changes the moves that it
should, and no other, nor the method. Which seam a move belongs to is only tested, since the claims
and the code share that function. It's also only tested that the method and the moves stay as you
use the page, and that the relinked finalists are listed in the search's order.

**Steps and changes** (changes). It's proved that, before rounding, a step is exactly the difference
of the two changes on its card, that it's unknown just when the rules say, and that a finalist shows
its largest. Linked by one period, every known step is exactly zero. The linked figures then change
as the older edition does to 14 digits, as long as the later factors multiply to between 10⁻²⁰ and
10²⁰. The changes themselves, and showing them to the right number of decimals, are only tested,
against exact fractions on 9,000 random catalogs.

**Least overlap** (least_overlap, query, edits). It's proved that a change of frequency never alters
your pick, and that the search uses the choice that the rules give. Unless you picked a starting
overlap, that's at least as long as your pick, or else three years or more. The lists of choices and
the starting overlaps are otherwise only tested.

**Comparing** (band). It's proved that there's a band just when another finalist is on the open
one's price basis, and that it then has every period. Its edges are the lowest and the highest of
just the finalists on that basis, so the open one's figure is never outside it. Both edges meet that
figure in the last period, to 14 digits. It's only tested that comparing changes no finalist, that
the page hands over every finalist as you've linked it, that the caption counts them, and that the
axis holds the band.

**Dead ends** (search, remedies). It's proved that the traced chain is the one that the rules give,
and that each suggestion finds something and leaves other subjects' ticks alone. A suggestion only
brings back an edition with no figure in your period if no part of that period can be covered, on
your price basis and at your frequency or a coarser one. The rest is only tested: the reasons, that
there's always a suggestion, that it's the smallest change of its kind and says what it changes, the
order in which it looks, and which part it takes.

**Unticked editions** (edits). It's proved that the line above the results names just your
subject's, and that its button ticks those and changes nothing else. That an edition stays out is
only tested, by pressing every button with words on it, changing the search and picking from the
catalog. Tests also check that a box stays where it is, to two pixels, in four windows from 360 to
1,920 pixels wide.

**The catalog, the address and all that's drawn or saved** are only tested. Tests check that codes
differ and agree with their units and price bases, that the gaps are where editions.csv says, and
that dates, searches, methods and moves come back from the address. A row of editions.csv that can't
be read stops the build. Page tests fill in the form, read back the finalists, the chart, the cards,
the table, the CSV and the source note, and compare them with figures that were worked out
separately. No seam in this catalog has an unknown step, so that's tested on other editions, in the
source note but not on a card.

A claim can be wrong too, so model.tests has a plain search that tries every subset of editions. The
real one has to give the same chains, order, links and figures on 1,200 random catalogs and on the
page's own, and again with each catalog reversed. Relinking with random moves, the band and the CSV
are compared with it too.

## The rules

The brief leaves these open, so they're the owner's or this page's own choices.

### Searching

- The search, the method, the moves and the unticked editions are kept in the address, so a reload,
  a shared link and Back all agree.
- If you move one end of the period past the other, it takes that one along, and lets it go back if
  you return before changing anything else.
- Picking what a list already shows changes nothing, so "2 years" can go on standing for 8 quarters.
- "Least overlap" is kept as you picked it, in the address too. At another frequency, the form
  shows, and the search uses, the shortest choice that's no shorter, or else the longest there is.
- The starting overlaps are 12 months, 4 quarters and 2 years. Picking one gives each frequency its
  own, as does an example or a pick from the catalog.
- An example counts as the current search by the overlap that the form shows, whatever the method
  and the moves. An unticked edition only stops it counting if it's of the example's own subject.
- "Browse the catalog" lists all 35 editions. A pick plots the edition's longest run without a gap.

### Chains and their order

- A chain uses its newest edition as far back as that goes without a gap, then an older one, and so
  on, with up to four joins. That puts each seam in its *usual* place. No edition is used twice, so
  a gap moves the seam and is never patched or estimated.
- "Older" means that it came out in an earlier year, so a later reconstruction doesn't carry a chain
  back. CON-V12 goes back to 1975, but came out in 2012, and is never put before CON-V08 or CON-V09.
- A chain has no holes. No edition of inflation-adjusted retail sales has April 2020, so nothing
  that takes in that month is offered.
- Every subject is a flow of money, so months are added up into quarters and years. Nothing is
  seasonally adjusted.
- An overlap includes periods outside the ones that you asked for. It must have at least two, since
  one would always agree perfectly.
- A mismatch is the sum of the gaps that the whole overlap's factor leaves, as a share of the newer
  total. It's rounded to a hundredth of a percent, with a half going up. Under 1% is called close,
  under 2.5% fair, and the rest poor.
- Finalists are ranked by fewest joins and then by the mismatch at their worst seam, or the other
  way round if you choose. Where both are equal, the smaller second-worst mismatch comes first, then
  the third-worst, and so on, as they're shown. After that comes the chain that ends in the newer
  edition, and then the codes decide, in alphabetical order, from each chain's last edition back.

### Linking and moving seams

A factor is the ratio of the two editions' totals over some of their overlap, which may be outside
your period. An edition's *scale,* shown as "Rescaled by", is the product of the factors after it.
So the newest edition's is 1, and a chain is in that edition's units and price year. "Link by" sets
the *method,* which picks the periods that every factor rests on:

- "Whole overlap" is the default.
- "One year" is the unbroken run of 12 months, 4 quarters or one year in the overlap that starts
  nearest the seam, or the later of two. With none, the whole overlap is used, and the card and the
  source note say so.
- "One period" is the shared period that's nearest the seam, or the later of two.

You can *move* a seam from its usual place to any later period that the older edition reaches
without a gap, that period included. It stays inside your period, and short of the seams on either
side.

- A move belongs to its pair of editions, in any finalist that joins them, and in the chain that's
  traced at a dead end. Picking the usual period drops it, and "Put the seams back" drops all of the
  open finalist's, whether or not they fit.
- A move is kept as you picked it, until you pick another period or drop it. At any frequency, it
  applies to the period in which your pick starts. So 2002 Q3 is 2002 in annual figures, Jul 2002 in
  monthly ones, and still 2002 Q3 when you come back.
- Moves are settled from the last seam back. If one doesn't fit, the seam takes its usual place, and
  the card and the source note say so. The move applies again when it fits, and until then the card
  has a button to forget it.
- The method and the moves stay through any change of search. They never change which finalists are
  offered, their mismatches or their order.

### Reading the figures

- The chart shows a finalist linked, as published, as growth or compared. Point at it, or use the
  arrow keys, to read a figure. A chain's chart is titled by its subject, while a single series
  keeps its own title. High contrast isn't supported.
- A seam's card shows the two editions over their overlap, with the mismatch and the step.
- A step is the linked series' change on the period before, less the older edition's own, in points.
  It's unknown if the older edition lacks the seam's period. A finalist shows its largest known
  step, up or down, if that rounds to 1.0 or more.
- Every change and step that's shown, yearly changes included, is the exact one, rounded with a half
  going away from zero. So a step may be a tenth off the difference of the two changes on its card.
- The table and the CSV give each change on the period before, apart from the first row's. The table
  sorts those as they're shown, with ties in order of date, and yearly changes before rounding.

### Comparing the finalists

"Compare" draws the open finalist's linked line and its seams over the band. In each period, that
runs from the lowest to the highest figure of the finalists on its price basis. They include the
open one, and those beyond the best four.

- Each is linked by your method and moves, as it would be if it were open. All of its figures are
  then multiplied by one ratio: the open one's figure for your last period, over its own. So the
  band is in the open one's unit, and closes at the last period.
- "Compare" never mixes price bases. The caption counts the others that are compared, and those that
  are left out for their basis. The readout gives the lowest and the highest. The faint lines of
  figures that the chain doesn't use aren't drawn, since they'd blur the band.
- Comparing never changes a finalist's own figures, its seams or its rank.
- The CSV ends with `lowest` and `highest`, to two decimals, whichever mode is shown.
- With no other to compare, the caption says so, and there's no band. The readout has dashes, and
  the two columns are blank.

### Unticked editions

The search goes round an edition that you untick, through any change of subject, example or pick
from the catalog. It only comes back when you tick it, press something that names it or sits beside
its name, go Back, or open another address.

- A line above the finalists or the dead end names the unticked editions of your subject, on either
  price basis. The button beside it ticks just those. With none, there's no line.
- Picking an unticked edition from the catalog ticks that one alone, plots it, and says that it was
  brought back.
- A box that you tick or untick stays where it is in the window, whatever the window's size. Where
  the page would be too short to scroll that far, it gets blank space above or below the list, until
  the search next changes.

### Dead ends

The page says where it got stuck and why, and may name an untick that isn't the only obstacle. It
traces the chain that goes furthest back from the end of your period with the fewest joins, and of
several, the one that would rank first. Then it suggests searches that work.

- It offers the smallest change of each kind that's enough by itself. In order, those are to bring
  editions back, allow more joins, accept a shorter overlap, settle for the longest part of your
  period, use a coarser frequency, or use the other price basis.
- Where no single change is enough, it offers the longest part of your period that can be covered,
  at your frequency or else the nearest coarser one. It offers other years only if there's no such
  part. It looks among the ticked editions first, even in other years, and only then among them all.
- Of two parts that are as long, a suggestion takes the one that brings fewer editions back, and
  then the later.
- A suggestion only brings editions back if it has to, and then brings back the fewest and names
  them. It leaves other subjects' editions as they are, and never accepts a shorter overlap without
  saying so.

## The code

    stet run --watch    # serves the page, and rebuilds it as you edit
    stet test           # runs the tests, some of them in Chromium
    stet prove          # proves the claims
    stet release        # writes the site to site/dist

It's all in site/src. The brief's four rules are claims on `Chain`, `search` and `Series.figure`.

| | Files |
|-|-|
| Editions and chains | periods, series, link, chain, seams |
| Finding and ranking | query, least_overlap, search, ranking |
| Moves, steps and the band | linking, changes, band |
| Dead ends | diagnosis, remedies, parts |
| The catalog, which is made up as the page is built | editions.csv, economy, catalog |
| The state, and how the controls change it | state, address, edits, steady |
| What's drawn, written and saved | plot, traces, wording, rows, report |
| The views | app, search_form, examples, reminder, finalists, chart, seam_cards, dead_end, coverage, figures, catalog_dialog |

A file's tests and styles are beside it, under the same name. The tests of ranking go through the
search, and those of parts through remedies. Five files of tests stand alone:

- comparing.tests has the page tests of "Compare", which take in the chart and the CSV.
- model.tests has the plain search. Keep it, the spec functions and the tests' own arithmetic apart
  from the code that they check.
- helpers.tests builds small editions, page_helpers.tests reads the page and the CSV, and
  random_cases.tests draws catalogs, searches and moves.

The page uses Stet's look, icons, data table, dialog, range slider, toasts and tooltips. Stet has no
part for charts, so those and the timeline of editions are drawn here. It leaves out three parts
that might have fitted:

- It has no combobox, since six subjects fit in a plain select, and a seam's periods are in order.
- It has no tabs, since the chart's four modes redraw one picture and aren't separate panels.
- It doesn't use extra/zoomable, which magnifies a picture, where a shorter period needs new axes.
