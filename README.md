# Series That Span the Years

A statistics catalog for the made-up country of Ardmark. Say which subject, period, frequency and
price basis you need, and it finds the single series and the short chains of editions that cover
it. Each finalist is plotted with its seams marked.

It's a web page with no server, written in Stet. Stet's pages are experimental, and this one has
only been tried in Chromium. It needs Node 22.15 or later to build.

    stet run --watch    # serves it at http://127.0.0.1:8080
    stet test           # runs the tests, some of them in Chromium
    stet prove          # proves the claims
    stet release        # writes the site to site/dist

## Using it

- **Search** with the form, or try one of the examples under it. The search is kept in the address,
  so Back undoes a change and a link shares it. If you move one end of the period past the other, it
  takes that one along, and lets it go back if you return before changing anything else.
- **Pick a finalist,** and see it linked, as published, or as growth. Point at the chart, or use the
  arrow keys on it, to read a figure.
- **Compare it with the others,** to see how much your choice of finalist matters.
- **Check the seams.** Each shows the two editions over their overlap, how well they agree, and the
  growth that the seam makes up.
- **Relink them,** by choosing a method under "Link by", or by moving a seam on its card.
- **Untick an edition** that you don't trust, and the search goes round it.
- **Take it away** as a CSV file, with a source note that says how it was made.
- If nothing covers your period, the page says where it got stuck and why, and offers searches that
  work. It traces the chain that goes furthest back from the end of your period with the fewest
  joins, and of several, the one that would rank first.
- Where no single change is enough, the suggestion keeps to the longest part of your period that can
  be covered, at your frequency or else the nearest coarser one. It offers other years only if
  there's no such part. It looks among the ticked editions first, even in other years, and only then
  brings back the fewest that it can. Of two parts that are as long, a suggestion takes the one that
  brings fewer editions back, and then the later.
- Picking what a list already shows changes nothing, so "2 years" can go on standing for 8 quarters.
- A dead end may name an untick that isn't the only obstacle.
- "Browse the catalog" lists all 35 editions. A pick plots the edition's longest run without a gap.
- High contrast isn't supported.

## How editions are linked

The brief leaves these open, so they're the owner's or this page's own choices.

- A chain uses its newest edition as far back as that goes without a gap, then an older one, and so
  on, with up to four joins. No edition is used twice, so a gap moves the seam and is never patched
  or estimated. That's a seam's *usual* place, from which you can move it.
- "Older" means that it came out in an earlier year, so a later reconstruction doesn't carry a chain
  back. CON-V12 goes back to 1975, but came out in 2012, and is never put before CON-V08 or CON-V09.
- A chain has no holes, so a missing month rules out any that needs it. Inflation-adjusted retail
  sales lack April 2020, and no other edition has it, so nothing that takes it in is offered.
- Two editions' *overlap* is every period that both have, even outside the ones that you asked for.
  It must be at least two periods, since one would always agree perfectly. The page starts at
  12 months, 4 quarters or 2 years.
- "Least overlap" is kept as you picked it, in the address too. At another frequency, the form shows,
  and the search uses, the shortest choice that's no shorter, or else the longest there is. Picking
  12 months, 4 quarters or 2 years gives each frequency's starting overlap, as does an example or a
  pick from the catalog. An example counts as the current search by the overlap that the form shows.
- The older edition is multiplied by a *factor,* the ratio of the two totals over the overlap, or
  over the part of it that "Link by" picks. So a chain is in the units and price year of its newest
  edition. Its chart is titled by its subject, while a single series keeps its own title.
- A seam's *mismatch* is the sum of the gaps that the whole overlap's factor leaves, as a share of
  the newer total. It's rounded to a hundredth of a percent, with a half going up. Under 1% is
  called close, under 2.5% fair, and the rest poor.
- Finalists are ranked by fewest joins and then by the mismatch at their worst seam, or the other
  way round if you choose. Where both are equal, every other seam counts: the smaller second-worst
  mismatch comes first, then the third-worst, and so on, as they're shown. After that comes the
  chain that ends in the newer edition, and then the codes decide, in alphabetical order, from each
  chain's last edition back.
- Every subject is a flow of money, so months are added up into quarters and years. Nothing is ever
  split into shorter periods, or seasonally adjusted.

## Steps, methods and moves

A seam's *step* is the linked series' change on the period before, less the older edition's own
change, in points. It's unknown if the older edition lacks the seam's period.

- Every change and step that's shown, yearly changes included, is the exact one, rounded with a half
  going away from zero. So a step may be a tenth off the difference of the two changes on its card.
- A finalist shows its largest known step, up or down, if that rounds to 1.0 or more.
- The table and the CSV give each change on the period before, apart from the first row's.

"Link by" picks the periods that every factor rests on. They may be outside your period.

- *Whole overlap* is the default.
- *One year* is the unbroken run of 12 months, 4 quarters or one year in the overlap that starts
  nearest the seam, or the later of two. With none, the whole overlap is used, and the card and the
  source note say so.
- *One period* is the shared period that's nearest the seam, or the later of two.

A seam can be moved to any later period that the older edition reaches without a gap, that period
included. It stays inside your period, and short of the seams on either side.

- A move belongs to its pair of editions, in any finalist that joins them, and in the chain that's
  traced at a dead end. Picking the usual period drops it, and "Put the seams back" drops all of the
  open finalist's, whether or not they fit.
- A move is kept as you picked it, until you pick another period or drop it. At any frequency, it
  applies to the period in which your pick starts. So 2002 Q3 is 2002 in annual figures, Jul 2002 in
  monthly ones, and still 2002 Q3 when you come back.
- Moves are settled from the last seam back. If one doesn't fit, the seam takes its usual place, and
  the card and the source note say so. The move is remembered, and applies again when it fits. The
  list already shows the usual period then, so the card has a button to forget the move.

The method and the moves are kept in the address, and stay through any change of search. They never
change which finalists are offered, their mismatches, their order, or which example is current.

## Comparing the finalists

"Compare" draws the open finalist's linked line and its seams over a *band.* In each period, that
runs from the lowest to the highest figure of the finalists on its price basis. They include the
open one, and those beyond the best four.

- Each is linked by your method and moves, as it would be if it were open.
- All of its figures are then multiplied by one ratio: the open one's figure for your last period,
  over its own. So the band is in the open one's unit, and closes at the last period.
- "Compare" never mixes price bases. The caption says how many finalists that leaves out.
- The open finalist's own figure is never outside the band. Comparing never changes a finalist's own
  figures, its seams or its rank.
- The readout gives the lowest and the highest, and the caption counts the others that are compared.
  The faint lines of figures that the chain doesn't use are left out, since they'd blur the band.
- The CSV ends with `lowest` and `highest`, to two decimals, whichever mode is shown.
- With no other to compare, the caption says so, and there's no band. The readout has dashes, and
  the two columns are blank.

## Editions that you untick

An unticked edition only comes back when you tick it, press something that names it or sits beside
its name, go Back, or open another address.

- It stays out through a change of subject, an example and a pick from the catalog. It's kept in the
  address, so a reload, a shared link and Back all agree.
- A box that you tick or untick stays where it is in the window, whatever the window's size. Where
  the page would be too short to scroll that far, it gets blank space above or below the list, until
  the search next changes.
- A line above the finalists or the dead end names the unticked editions of the subject that you're
  on, on either price basis. The button beside it ticks just those. With none, there's no line.
- An example counts as the current search whatever is unticked in other subjects, but not while an
  edition of its own subject is.
- Picking an unticked edition from the catalog ticks that one alone, plots it, and says that it was
  brought back.
- A suggestion at a dead end only brings an edition back if it has to, and then names it. It leaves
  other subjects' editions as they are.

## The rules, and what's proved

These are proved for any catalog and any search.

| Rule | Where |
|-|-|
| An offered chain covers every requested period exactly once, from an edition that has a figure for it, and covers no other period. | `Chain`, `search` |
| Current prices are never linked to inflation-adjusted ones, nor one subject to another. | `Chain` |
| Editions are only joined from older to newer, so none is used twice. They have to overlap by at least your "Least overlap", which is never under two periods. | `Chain`, `search` |
| A quarter with a missing month is missing, and any other is the sum of its three months. The same holds for years, and no period is ever split. | `Series.figure` |
| Until you move a seam, each edition is used as far back as it goes without a gap, or to the start of your period. | `search` |
| A link's overlap is every period that both editions have, and no other. Its mismatch is the share that's defined above, under any method. | `Chain`, `Link` |
| A link's factor is the ratio of the two totals over the periods that "Link by" picks, wherever the seam has been moved. "One year" only falls back on the whole overlap if the editions share no unbroken year. | `Link`, `relink` |
| Rescaling by a factor keeps figures positive, and makes those two totals agree to 14 digits. An edition that was only rebased has no mismatch. | link.stet |
| An edition's *scale,* shown as "Rescaled by", is the product of the factors of all the seams after it. The newest edition's is 1. | `Chain.scale` |
| The linked series has one point for each period, in order. Each is its edition's figure times that edition's scale. | `Chain.points` |
| Whatever the method and the moves, a chain keeps its editions, its period and its mismatches. Each period still comes exactly once, from an edition that has a figure for it, and every edition supplies at least one. | `Chain`, `relink` |
| A seam is where you moved it if that fits before the next seam, and otherwise in its usual place. | `relink` |
| Linked by one period, every known step is exactly zero. The linked figures then change as the older edition does to 14 digits, as long as the later factors multiply to between 10⁻²⁰ and 10²⁰. | changes.stet |
| An offered chain keeps to your subject, frequency, price basis and limit on joins, and uses nothing that you left out. | `search` |
| Every chain that keeps these rules and fits your search is offered. None is offered twice, as long as no two editions share a code. | `search` |
| Finalists are in the order that's given above: by joins and the worst mismatch, then by the other seams, the last edition's year and the codes. | `search` |
| Line up the seams of two finalists with as many joins, from worst to best. If one finalist is better at some seam and worse at none, it ranks higher. | `search` |
| The order of the finalists never depends on the order in which the catalog lists its editions, as long as no two share a code. | ties.stet |
| The search always ends. It never crashes, and nor does relinking a chain or working out its linked figures. | `search`, `relink`, `Chain.points` |
| There's a seam at each change of edition, and nowhere else. | `seams` |
| At a dead end, no chain that fits your search reaches further back from the end of your period than the one that's traced. Of those that get as far, it has the fewest joins, and none with as many would rank above it. | `furthest` |
| A seam's card offers its usual period and each later one that the older edition reaches without a gap, as long as both editions still supply a period. It offers no other. | `Chain.seam_choices` |
| Choosing a period on a seam's card sets the move for that pair of editions, or drops it if the period is the usual one. "Put the seams back" drops the open finalist's moves. Neither changes the method, or adds or drops another pair's move. | `Linking` |
| Before rounding, a step is exactly the difference of the two changes on its card. It's unknown just when the older edition lacks the seam's period. A finalist shows its largest step, if that rounds to 1.0 or more. | `step`, `notable_step` |
| Each search that's suggested at a dead end finds something, and leaves other subjects' editions ticked or unticked as they were. | `remedies` |
| A suggestion brings back an edition with no figure in your period only if no part of that period can be covered, on your price basis and at your frequency or a coarser one. | `remedies` |
| The line above the results names just the unticked editions of your subject. Its button ticks those, and changes nothing else. | `unticked`, `with_subject_ticked` |
| A change of frequency never alters your pick of "Least overlap", so it's as you left it when you come back. | `with_frequency` |
| At another frequency, the search uses the shortest choice that's no shorter than your pick, or else the longest. A starting overlap gives that frequency's own. | `OverlapPick.at` |
| The open finalist's own figure is never outside the band. There's a band just when another finalist is on its price basis, and then it has every period. | `band` |
| The band's edges are the lowest and the highest figure of the finalists on that basis, each multiplied by its one ratio. Nothing on the other basis sets an edge. | `band` |
| In the last period, both edges are the open finalist's figure, to 14 digits. | band.stet |

The proofs stop here.

- They take an edition's subject, price basis, year and figures as the catalog gives them.
- They start from the search that the page passes in, and end at the values that it gets back. So
  where a rule names a card, a line or a button, what's proved is the calculation behind it.
- Factors, scales and linked figures are floats, so each product and ratio is rounded to about 16
  digits. The mismatch, the step and every change that's written out are worked out in whole
  numbers.
- Only the search, the relinking and the linked figures are proved never to crash. The rules for the
  rest, such as steps, suggestions and the band, say what's true of an answer if there is one.

The rest is only tested.

- **The catalog:** that its codes differ, that each code and unit agrees with its price basis, and
  that the gaps are where editions.csv says. A row that can't be read stops the build.
- **Dates and the address:** reading and writing dates, turning the form into a search, and getting
  the same search, least overlap, method and moves back from its address.
- **That an unticked edition stays out** as you use the page. From four searches, tests press every
  button that has words on it, and change the subject, the price basis, the years, the limits and
  each tick. They also pick every edition from the catalog. No step may tick or untick an edition
  that it doesn't name or sit beside.
- **That the method and the moves stay** through those same steps, and that the page lists the
  relinked finalists in the search's order. The search itself is never given the method or a move.
- **That a box stays where it is,** to two pixels. Tests click boxes at the top, middle and bottom of
  four windows, from 360 to 1,920 pixels wide, while dead ends come and go.
- **The rest of a dead end:** the reasons, that there's always some suggestion, and that it's the
  smallest change of its kind. Where no single change is enough, a test tries every stretch of
  periods, to check that the part is the longest and brings the fewest editions back. It's also only
  tested that a suggestion never brings back an edition, or accepts a shorter overlap, without
  saying so.
- **The lists of overlaps,** and which one each frequency starts at. The claims and the code share
  them, so a test takes each choice to every frequency and back.
- **Which seam a move belongs to.** The claims and the code share the function that matches a move
  to a pair of editions, so only the model checks it.
- **That comparing changes no finalist.** The compiler lets `band` only read them, and the search and
  the relinking are never given the chart's mode. A test checks that the page's finalists, seams and
  figures stay as they were. It's also only tested that the page hands `band` every finalist, linked
  by your method and moves, that the caption counts them, and that the axis holds the band.
- **The changes themselves:** on a year earlier, on the period before, and the older edition's own at
  a seam. So is showing a change or a step to the right number of decimals. A test compares every
  change in the table with exact fractions, on 9,000 random catalogs.
- **Whether a mismatch is called close, fair or poor.**
- **All that's drawn or saved.** Page tests read back the finalists, the lines, the band, the
  seams, the table, the CSV and the source note, and compare them with figures that were worked out
  separately. The last three are read at all three frequencies, and on both price bases. No seam in
  this catalog has an unknown step, so that's tested on other editions, in the source note but not
  on a card.

A claim can be wrong too, so model.tests has a plain search that tries every subset of editions. The
real one has to give the same chains, seams, links, figures and order on 1,200 random catalogs and
on the page's own, and again with each catalog reversed. The CSV is compared with it line by line.
The model also relinks those chains by each method, with random moves, and the seams, their lists,
the factors and the figures all have to match. So does the band, with each finalist open.

## The code

It's all in site/src, where each file's tests and styles are beside it. The page tests of
"Compare" take in the chart and the CSV, and are in comparing.tests.

| | Files |
|-|-|
| The rules | periods, series, link, chain, overlaps, search, ties, linking, changes, band |
| The catalog, which is made up as the page is built | editions.csv, economy, catalog |
| Plain functions for the page | queries, diagnosis, remedies, plot, traces, wording, report |
| The state, which is the address | state |
| Keeping a box in its place | steady |
| The views | app, search_form, examples, reminder, finalists, chart, seam_cards, dead_end, coverage, figures, catalog_dialog |

The page uses Stet's look, icons, data table, dialog, range slider, toasts and tooltips. It leaves
out three parts that might have fitted.

- The combobox, since six subjects fit in a plain select, and a seam's periods are in order of date.
- Tabs, since the chart's four modes redraw one picture and aren't separate panels.
- extra/zoomable, since it magnifies a picture, where a shorter period needs new axes.

Stet has no part for charts, so those and the timeline of editions are drawn here.
