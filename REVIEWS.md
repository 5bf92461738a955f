# Reviews

## 2027-01-07, after the ribbons (29a1f5b)
**No bug was found.** All of this was tried on the built program, on a terminal of its own:
- 100 drawn games of six seasons, with ribbons, crowded and overlapping patches, and a trip next
  door in each season. Some 23,000 screens were compared with a separate model, written from
  NOTES.md, for routes, sums, ribbons, seed counts, ticks, moves, refused drops and starting marks.
  So were the pods, the earnings, what came up in each pot and the number of visits in the log.
- About 100,000 random keys, half of them with pastes, odd keys, resizing and the extreme `--seed`s.
- A flight with ribbons that was watched, paused by a small window and by the help, against the same
  flight skipped. Ribbons in 16, 256 and no colors.
- A game of 3,000 seasons, which still answers a key at once, and slow/commissions.stet.

### For the owner to decide
Each does what NOTES.md says, but could let a player down. Each starts past the welcome.
1. **A ribbon doesn't stop Ember from hoarding a long flower,** which was the ticket's complaint.
   Press `i`, Space, `b`, Space, Tab, `r`, `r` to give perch 1 to Jade. Then carry perch 2 seven
   cells left, beside it. Ember takes perch 2, and in the morning and at noon guards all of Jade's
   patch, even I, which he can't drink from. C × I by Jade falls from 3 seeds to 1. Nothing on the
   screen blames him: Jade's line says "nothing to drink near its ribbon's perch", though four
   flowers and a feeder touch it, and that perch's sidebar gives Jade "38 ≥ 21" with first pick.
   Should a ribbon keep the flowers too, or the forecast say who took them?
2. **A bird leaves its ribbon's perch when that doesn't pay,** where the ticket has it defend in each
   round. This is the open question in NOTES.md. Press Tab, Tab, `r`, `3`. In the evening Ember flies
   a circuit (12 against 18), though perch 1 is empty and would pay him (20 against 14).
3. **Enter alone can throw away a commission's earnings.** From "You earned 2 seeds", five Enters go
   home, fly, skip the flight, pass the warning and end the season, so holding the key is enough.
   The seeds are gone, and that commission can't be met again in that game.
