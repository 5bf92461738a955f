# Reviews
The owner has since decided all six points below. NOTES.md has the rules as they now stand.

## 2027-01-07, after the ribbons (29a1f5b)
**No bug was found.** All of this was tried on the built program, on a terminal of its own:
- 100 drawn games of six seasons, with ribbons, crowded and overlapping patches, and a trip next
  door in each season. Some 23,000 screens were compared with a separate model, written from
  NOTES.md, for routes, sums, ribbons, seed counts, ticks, moves, refused drops and starting marks.
  So were the pods, the earnings, what came up in each pot and the number of visits in the log.
- About 100,000 random keys, half of them with pastes, odd keys, resizing and the extreme `--seed`s.
- A flight with ribbons that was watched, paused by a small window and by the help, against the same
  flight skipped. Ribbons in 16, 256 and no colors.
- A game of 3,000 seasons, which still answers a key at once, and slow/commissions.stet.

### For the owner to decide
Each does what NOTES.md says, but could let a player down. Each starts past the welcome.
1. **A ribbon doesn't stop Ember from hoarding a long flower,** which was the ticket's complaint.
   Press `i`, Space, `b`, Space, Tab, `r`, `r` to give perch 1 to Jade. Then carry perch 2 seven
   cells left, beside it. Ember takes perch 2, and in the morning and at noon guards all of Jade's
   patch, even I, which he can't drink from. C × I by Jade falls from 3 seeds to 1. Nothing on the
   screen blames him: Jade's line says "nothing to drink near its ribbon's perch", though four
   flowers and a feeder touch it, and that perch's sidebar gives Jade "38 ≥ 21" with first pick.
   Should a ribbon keep the flowers too, or the forecast say who took them?
2. **A bird leaves its ribbon's perch when that doesn't pay,** where the ticket has it defend in each
   round. This is the open question in NOTES.md. Press Tab, Tab, `r`, `3`. In the evening Ember flies
   a circuit (12 against 18), though perch 1 is empty and would pay him (20 against 14).
3. **Enter alone can throw away a commission's earnings.** From "You earned 2 seeds", five Enters go
   home, fly, skip the flight, pass the warning and end the season, so holding the key is enough.
   The seeds are gone, and that commission can't be met again in that game.

## 2027-01-07, a second look (8b1417f)
**No bug was found.** This looked where the review above didn't, again in the built program:
- 48 games of 14 seasons, each of which reached the wish, with ribbons and with commissions met by
  hand. Some 6,000 seedlings, 800 of them from next door, were checked against their pod's parents,
  bird and odds, and their genes came up as often as Mendel says. So were "new!", the album's count
  and the wish's page. 2,000 crosses were followed from a tree to both of their visits in the log.
- The terminal: signals, Ctrl-C and a closed window while arranging and in flight, Ctrl-Z with `bg`
  and `fg`, pipes, bad options, and windows from 0 by 0 to 500 by 150. It was always put back.
- The screens as pictures, in full color, and the garden and the blooms in 256, 16 and no colors.
- Other answers than `y` to `s`, quitting as a flight lands, and README.md's three first tries.

### For the owner to decide
The three above are still open. These are smaller, and each starts past the welcome.
1. **One Esc too many forgets a commission's arrangement,** without asking. Press `n`, Tab, Tab and
   Space, carry perch 2 two cells left and two down, and press Space. The pod is ticked. Now press
   `?`, Esc, Esc and `n`: it's back to 0 moves. NOTES.md says that going home forgets it, but Esc
   also closes a page and puts a thing back. An arrow key does the same if its bytes arrive 60 ms
   apart, as they might on a slow link.
2. **With fewer colors, the garden is hard to read.** Press `e`, Space, `b`, Space, Tab, `r`, `r`,
   `a`. In 16 colors (`TERM=xterm`), Jade's ribbon and route are bright cyan on cyan, and perch 2 is
   bright yellow on yellow. In 256 colors, Ember's and Jade's patches are the same gray. README.md's
   "all text can be seen in 16 colors" holds only in that no text has exactly its background's color.
3. **Two keys don't do what the help says.** `t` does nothing while sowing, when a parent's tree
   might guide the choice. And during a flight next door, Esc doesn't go home but skips the flight,
   so with every pod ticked it meets the commission for good.
