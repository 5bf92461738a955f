# Notes

## Open questions
None.

## What must always hold
These hold at home and next door.
1. A bird defends a patch only while the nectar that it can drink there repays the cost of chasing
   intruders.
2. Every seed gets exactly one copy of each gene from each parent.
3. Every seed's pollen traveled on recorded visits, and the bird that a family tree names is the one
   that flew from the father straight to the mother.
4. A defended patch is private: no other bird drinks there.
5. The birds do what the forecast showed, so I get the crosses that I arranged.
6. A seed grows only once, and nothing that I move is lost or ends up on top of something else.
7. The long violet flower doesn't exist at the start, and is never out of reach for good.
8. Every commission can be met within its moves, without moving a pot.
9. Going next door changes nothing at home, not even the luck, but the seeds and records that I
   bring back.
10. No bird takes a perch that has another's ribbon.
11. The forecast says that there's nothing to drink near a perch only if that bird could drink
    nothing there, guarded or not.
12. No earned seed is thrown away at a season's end unless I've answered `y` to a question that says
    how many would be.

## Other rules
README.md has the main ones, and these are the rest.

**Flowers**
- Strong copies add up, which gives 9 colors and 3 lengths, and hides nothing.
- The garden has 12 pots, 3 perches and 2 feeders. It starts with four of each wild flower.
- The game goes on after the long violet has bloomed. That, the album and "new!" count only what
  blooms at home.

**Nectar and patches**
- In the day's three rounds, a short flower holds 6, 5 and then 3, a medium one 1 more, and a long
  one 2 more. A feeder holds 12, 10 and then 8.
- A step may be diagonal, and a patch includes even a flower that its owner can't drink from.
- Chasing takes one step for each of the other two birds, plus the steps from the perch to each pot
  and feeder. A step costs Ember 2, Jade 3 and Needle 4.
- A perch is open to a bird if no earlier bird has taken it and the ribbons allow it. The best is
  the one that leaves the most nectar after the chasing, and the lower number wins a tie.
- A perch's sums in the sidebar suppose that each bird has first pick, whatever the ribbons. The
  forecast has the real ones.
- If earlier birds guard all that a bird could drink at the perches open to it, its forecast names
  the lowest of those perches that has any, and the birds who guard some of it there.

**Ribbons**
- Each bird has one ribbon, and a perch holds one at most. A game starts with none tied.
- `r` skips any ribbon that's on another perch. It works only while arranging, with nothing lifted.

**Routes and pollen**
- A defender visits all that it can drink from in its patch. A circuit begins at the bird's gap in
  the hedge, and stops at what's neither guarded nor already drunk in that round.
- Each stop is the nearest to the last, and the first is the nearest to the bird's perch or gap.
  That's measured in a straight line, not in steps. In a tie, the earlier letter wins, and feeders
  come last.
- A bird carries only its last flower's pollen. That lasts past a feeder and into the next round,
  even into a patch that the bird has just taken, but not into the next season, another garden or
  another try at a commission.
- A visit with another plant's pollen sets one seed. A plant's own pollen sets none.

**Sowing**
- A pod has its two pots' seeds whichever was the mother. Pods that were earned next door are listed
  first, in the order earned. Then come those whose parents have more of the three genes between
  them, and of those, the ones with more strong copies.
- A pot in which nothing is sown keeps its plant. If nothing at all is sown, and no earned seed is
  left to ask about, it takes a second Enter to end the season.
- Cuttings aren't seeds, and their trees name no bird.

**Commissions**
- They're met in order. A commission's number alone fixes its garden and its request, and it opens
  within a second. No season passes next door.
- Number 1 is a copy of the starting garden, and asks for H × K by Jade. Each other has its own
  layout, and flowers with two to four strong copies.
- Numbers 1 to 3 ask for one pod and allow one move, 4 to 9 two and two, and the rest three and
  three. A pod's two flowers are of different kinds, and it isn't in the starting forecast.
- From number 4 on, no single move meets the request, and nor does a single swap.
- The moves used are the perches and feeders that stand away from their own starting cells, so a
  swap uses two, even of the two feeders.
- A drop on a pot, or one that would use too many moves, is refused, and the thing stays lifted.
  While it's held over such a cell, the screen shows and forecasts the garden as it stands.
- While a perch's or a feeder's starting cell is empty, it shows that thing's outline and number.
  The feeders are numbered next door, since only a feeder's own cell returns its move.
- A flight that misses a pod, or is called off, records nothing, and the arrangement stays. One
  that's called off reports nothing missing. Going home forgets the arrangement.
- A flight that has every pod earns those pods with all their seeds. The day's visits join the log,
  marked with the commission's number, and it also shows the seeds that stayed next door. The
  neighbor's 12 plants take the next numbers.
- The game's number and the commission's decide the genes of those seeds.
- A commission whose answer has been shown records nothing either, even on a later trip.
- Next door there's no advice.

**Colors**
- In 16 colors, with xterm's usual palette, every character has a contrast of at least 3 to 1 with
  its background. The pictures' pixels, the pots' rims and the hedge's leaves are exempt.
- So there, all text is on black. Each cell of a patch has a `+` in its bird's color, and the rest
  of the reach of a perch that's pointed at has white ones. The cursor has a bar on each side as
  well as its `◂`, and the selected row has only its `▸`.
- In 256 colors, Ember's patch is maroon, Jade's navy and Needle's plum, on gray grass.

**Keys**
- Command keys are lower case. Only the pots' letters and `y` work in either case.
- `t` works only while arranging at home and in bloom, and the help lists it only then. The page
  that says a commission is met counts as home.
- Enter and Space skip to the end of a flight. At home, so does Esc.
- `q` and `s` ask first. `y` agrees to a question at once, and any other key only takes it away.
  A key such as Ctrl-A or Shift-Tab takes away the one about earned seeds, but leaves those two.
- Ctrl-C ends the game at once.
