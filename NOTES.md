# Notes

## Open questions
- Should a garden outlive the program? SPEC.md doesn't mention saving, so nothing is saved, and
  `q` asks first.
- Should Ctrl-C ask too? It ends the game at once, as in most programs, and the garden is lost.
- Should `q`, `t`, `v` and `w` work with Caps Lock on? Only the pots' letters and `y` do, though the
  screen shows `A-L` in capitals.
- Does a patch that exactly breaks even "repay" its cost? Here it does, so the bird stays.

## What must always hold
1. A bird defends a patch only while the nectar that it can drink there repays the cost of chasing
   intruders.
2. Every seed gets exactly one copy of each gene from each parent.
3. Every seed's pollen traveled on recorded visits, and the bird that a family tree names is the one
   that flew from the father straight to the mother.
4. A defended patch is private: no other bird drinks there.
5. The birds do what the forecast showed, so I get the crosses that I arranged.
6. A seed grows only once, and nothing that I move is lost or ends up on top of something else.
7. The long violet flower doesn't exist at the start, and is never out of reach for good.

## Other rules
**Flowers**
- There are three genes: red, blue and tube. Strong copies add up, which gives 9 colors and 3
  lengths, and hides nothing. The wish has all six copies strong.
- The garden has 12 pots, 3 perches and 2 feeders. It starts with four each of the wild short
  scarlet, short blue and long white.

**Nectar and patches**
- A day has three rounds. A short flower holds 6, 5 and then 3, a medium one 1 more, and a long one
  2 more. A feeder holds 12, 10 and then 8.
- Ember can't drink from a long flower, and Needle can't drink from a short one.
- A patch is every unguarded pot and feeder within two steps of a perch, diagonals included, even a
  flower that its owner can't drink from.
- Chasing takes one step for each of the other two birds, plus the steps from the perch to each pot
  and feeder. A step costs Ember 2, Jade 3 and Needle 4.
- The birds choose afresh in each round, in that order. Each takes the free perch that leaves it the
  most, and the lower number wins a tie.
- A perch's sums in the sidebar suppose that each bird has first pick. The forecast has the real
  ones.

**Routes and pollen**
- A defender visits all that it can drink from in its patch. Any other bird makes up to three stops
  from its gap in the hedge, at what's neither guarded nor already drunk in that round.
- Each stop is the nearest to the last, and the first is the nearest to the bird's perch or gap.
  That's measured in a straight line, not in steps. In a tie, the earlier letter wins, and feeders
  come last.
- A bird carries only its last flower's pollen. That lasts past a feeder and into the next round,
  even into a patch that the bird has just taken, but not into the next season.
- A visit with another plant's pollen sets one seed. A plant's own pollen sets none.

**Sowing**
- A pod holds one bird's seeds from one pair of pots, whichever was the mother. Pods whose parents
  have more of the three genes between them are listed first.
- What's sown replaces the pot's plant when the season turns. Other plants live on, and unsown seeds
  are thrown away. Sowing nothing takes a second Enter.
- Wild cuttings can always be sown. They aren't seeds, and their trees name no bird.
- The game goes on after the wish has bloomed.
