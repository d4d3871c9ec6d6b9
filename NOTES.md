# Notes

## Open questions
- **Is a flip worse than a tool change?** SPEC.md ranks "by flips and tool changes" and gives no
  weights. Here fewer flips always wins, and tool changes break a tie. Two solutions then share a
  rank exactly when both counts are equal.
- **What is a flip?** Here it's any change in how the sheet faces from one step to the next: the
  other side up, the other end in the machine, or both at once. Each counts as one.
- **Who makes the parts?** SPEC.md names no instructor, so the service invents them.
- **Should the service doubt its clock?** It can't tell a clock that jumps ahead from having been
  off, so a jump of two days closes today's and tomorrow's rankings for good, even if it's put right
  a minute later. Parts that are made under a wrong date stay too, and can be seen while it's wrong.
  It could instead wait for an operator after a long gap, and then wouldn't recover by itself.
- **Should a tool ever change?** Here a build that spoils a saved part won't start, even if that
  part's day is long over. One that spoils only players' entries does start, and they keep their
  ranks. Saving the tools with each part would allow any change.
- **Who may join?** Here anyone may, so one person can fill a ranking with accounts, or take a name
  that looks like another's. Nothing caps the accounts but the library's 600 an hour from an address.
  The shop could invite its apprentices instead.

## Rules that must always hold
1. I'm never given a part that can't be made: the service has checked a sequence for each one.
2. A bend fails if the sheet hits a tool or itself at any checked angle, and passes if it doesn't.
3. Only a sequence that makes the whole part gets a rank, and its flips and tool changes are
   counted by the service.
4. Equal counts share a rank, and a better solution always ranks ahead of a worse one.
5. I never lose my best solution of the day, to a worse try of mine or to anyone else. Only deleting
   my account removes it.
6. Nobody gets a head start: no part shows before its morning, and nobody sees the shop's sequence
   or another player's while the ranking is open.
7. A part never changes once it's published, and nothing joins a day's ranking after it closes.

## Other rules
- The sheet is 2 mm thick, with no bend radius, stretch or springback. It rests on the die's
  shoulders, and both sides rise by half of the bend's angle.
- Touching isn't a hit: it takes an overlap of more than 0.05 mm. The sheet's edges count as rounded,
  and so reach 1 mm past their flanges.
- A failure lists every flange that hits at its angle, even one that's wholly inside a tool.
- A step is drawn smaller if that's what it takes to show the whole sheet.
- Only the swing is checked. The sheet is taken to slide in and out of the press sideways.
- Parts have four bends on Monday and Tuesday, five on Wednesday and Thursday, and six on other days.
  At most a quarter of the orders of those bends can work.
- Ranks skip after a tie, as in 1, 1, 3. Within a tie, the earlier solution is listed first.
- An earlier day's part can still be tried, for practice. Failed and practice attempts change nothing.
- An `idempotency-key` header is ignored. A solution that's sent again is judged again, and then
  isn't a new best.
- If the server is off for several days, it doesn't make up parts for the days that it missed.
- Anyone may join. Players' names and scores are public, and their steps never are.
- Deleting an account removes its entries from every ranking, closed ones too, and those below move
  up.
- Parts are prepared a day ahead, so a change of `SHOP_ZONE` takes up to two days to have its effect.
  When it does, there are some hours with no open part, or with two. `today` is then the one with the
  later date, even before the other's `closes`.
- The server won't start if it fails a saved part's solution, or finds a sequence that beats the par
  of a day that isn't over, as it may after a tool's shape is changed. Go back to the earlier build,
  or start on a new `DATA` folder.
