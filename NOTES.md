# Notes

## Open questions
None.

## What must always hold
1. A bird defends a patch only while the nectar that it can drink there repays the cost of chasing
   intruders.
2. Every seed gets exactly one copy of each gene from each parent.
3. Every seed's pollen traveled on recorded visits, and the bird that a family tree names is the one
   that flew from the father straight to the mother.
4. A defended patch is private: no other bird drinks there.
5. The birds do what the forecast showed, with ribbons or without, so I get the crosses that I
   arranged.
6. A seed grows only once, and nothing that I move is lost or ends up on top of something else.
7. The long violet flower doesn't exist at the start, and is never out of reach for good.
8. Every commission can be met within its moves, without moving a pot.
9. A seed from next door has one copy of each gene from each parent, has recorded visits behind it,
   and grows once at most.
10. Going next door changes nothing at home but the seeds and records that I bring back.
11. No bird takes a perch that has another's ribbon.
12. The forecast says that there's nothing to drink near a perch only if that bird could drink
    nothing there, guarded or not.
13. No earned seed is thrown away at a season's end unless I've answered `y`.

## Other rules
**Flowers**
- There are three genes: red, blue and tube. Strong copies add up, which gives 9 colors and 3
  lengths, and hides nothing. The wish has all six copies strong.
- The garden has 12 pots, 3 perches and 2 feeders. It starts with four each of the wild short
  scarlet, short blue and long white.

**Nectar and patches**
- A day has three rounds. A short flower holds 6, 5 and then 3, a medium one 1 more, and a long one
  2 more. A feeder holds 12, 10 and then 8.
- Ember can't drink from a long flower, and Needle can't drink from a short one.
- A patch is every unguarded pot and feeder within two steps of a perch, diagonals included, even a
  flower that its owner can't drink from.
- Chasing takes one step for each of the other two birds, plus the steps from the perch to each pot
  and feeder. A step costs Ember 2, Jade 3 and Needle 4.
- A patch that exactly breaks even repays its cost, so the bird stays.
- The birds choose afresh in each round, in that order. One with no ribbon takes the free perch that
  leaves it the most, and the lower number wins a tie. A perch with a ribbon isn't free.
- A perch's sums in the sidebar suppose that each bird has first pick, whatever the ribbons. The
  forecast has the real ones.
- If earlier birds guard all that a bird could drink at the perches open to it, its forecast names
  the lowest of those perches that has any, and the birds who guard some of it there. A perch that
  an earlier bird has taken isn't open.

**Ribbons**
- Each bird has one ribbon, and a perch holds one at most. A game starts with none tied, and there
  are none next door.
- While arranging at home, with nothing lifted, `r` on a perch changes its ribbon to Ember's,
  Jade's, Needle's and then none, skipping any that's on another perch. Elsewhere it does nothing.
- A bird with a ribbon defends that perch whenever it pays, even if another would leave it more.
  Otherwise it flies a circuit and takes no other perch, and the others stay off its own.
- A ribbon keeps the perch, and not the flowers near it. An earlier bird whose patch overlaps still
  takes those first.
- A ribbon moves with its perch, and stays from season to season.

**Routes and pollen**
- A defender visits all that it can drink from in its patch. Any other bird makes up to three stops
  from its gap in the hedge, at what's neither guarded nor already drunk in that round.
- Each stop is the nearest to the last, and the first is the nearest to the bird's perch or gap.
  That's measured in a straight line, not in steps. In a tie, the earlier letter wins, and feeders
  come last.
- A bird carries only its last flower's pollen. That lasts past a feeder and into the next round,
  even into a patch that the bird has just taken, but not into the next season, another garden or
  another try at a commission.
- A visit with another plant's pollen sets one seed. A plant's own pollen sets none.

**Sowing**
- A pod holds one bird's seeds from one pair of pots, whichever was the mother. Pods that were
  earned next door are listed first, in the order earned, and then those whose parents have more of
  the three genes between them.
- What's sown replaces the pot's plant when the season turns. Other plants live on, and unsown seeds
  are thrown away.
- While any earned seed is unsown, Enter asks first, and says how many would be thrown away. `y`
  turns the season at once, and any other key only takes the question away. With none unsown, one
  Enter is enough, or two if nothing is sown.
- Wild cuttings can always be sown. They aren't seeds, and their trees name no bird.
- The game goes on after the wish has bloomed.
- The album, the wish and "new!" count only what blooms at home.

**Commissions**
- There are 999, which are met in order, each once. A commission's number alone fixes its garden and
  its request, and it opens within a second. No season passes next door.
- Number 1 is a copy of the starting garden, and asks for H × K by Jade. Each other has its own
  layout, and flowers with two to four strong copies.
- Numbers 1 to 3 ask for one pod and allow one move, 4 to 9 two and two, and the rest three and
  three. A pod's two flowers are of different kinds, and it isn't in the starting forecast.
- From number 4 on, no single move meets the request, and nor does a single swap.
- Pots can't be lifted or displaced. The moves used are the perches and feeders that stand away from
  their own starting cells, so a swap uses two, even of the two feeders.
- A drop on a pot, or one that would use too many moves, is refused, and the thing stays lifted.
  While it's held over such a cell, the screen shows and forecasts the garden as it stands.
- While a perch's or a feeder's starting cell is empty, it shows that thing's outline and number.
  The feeders are numbered next door, since only a feeder's own cell returns its move.
- A flight that misses a pod records nothing, and the arrangement stays. Going home forgets it.
- Esc calls off a flight next door, and the arrangement stays. Nothing is met, earned, recorded or
  reported missing. Enter and Space skip to its end, as all three do at home.
- A flight that has every pod earns those pods with all their seeds. The day's visits join the log,
  which also shows the seeds that stayed next door. The neighbor's 12 plants take the next numbers.
- The game's number and the commission's decide the genes of those seeds, and use none of the luck
  at home.
- Once its answer has been shown, a commission earns and records nothing in that game.
- Next door there's no advice, and `t` does nothing, since the neighbor's plants have no tree.

**Colors**
- In 16 colors, with xterm's usual palette, every character has a contrast of at least 3 to 1 with
  its background. The pictures' pixels, the pots' rims and the hedge's leaves are exempt.
- So there, all text is on black. Each cell of a patch has a `+` in its bird's color, and the rest
  of the reach of a perch that's pointed at has white ones. The cursor has a bar on each side as
  well as its `◂`, and the selected row has only its `▸`.
- In 256 colors, Ember's patch is maroon, Jade's navy and Needle's plum, on gray grass.

**Keys**
- Command keys are lower case. Only the pots' letters and `y` work in either case.
- `t` works only while arranging at home and in bloom, and the help lists it only then. The page
  that says a commission is met counts as home.
- `q` asks first, since a garden isn't saved. Ctrl-C ends the game at once.
