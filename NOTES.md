# Notes

## Open questions
None.

## Rules that must always hold
1. I'm never given a part that can't be made: the service has checked a sequence for each one.
2. A bend fails if the sheet hits a tool or itself at any checked angle, and passes if it doesn't.
3. Only a sequence that makes the whole part gets a rank, and the service counts its flips and tool
   changes. Steps that are shown beside my name are ones that I sent, with exactly the score shown.
4. Equal counts share a rank, and a better solution always ranks ahead of a worse one.
5. I never lose my best solution of the day, to a worse try of mine or to anyone else. Only deleting
   my account removes it.
6. Nobody gets a head start: no part shows before its morning, and nobody sees the shop's sequence,
   the lesson or another player's sequence while the ranking is open. The instructor is the one
   exception, and can check any part, but is never shown an invented one early.
7. Once a day has begun, its part, title and lesson never change, and nothing joins its ranking after
   it closes.
8. I'm told that a part can't be made only if no sequence makes it. Otherwise I'm given a sequence
   that does, and nobody can beat its par.
9. Only the instructor can change a booking, or tell before its morning that a day is booked.
10. The instructor's key isn't a player's token, and is never saved or logged.
11. I can read every length and angle in a side view, and tell which flange or bend it belongs to.
    No label touches another or the sheet, or leaves the picture. A disc is nearest its own corner,
    and a length its own flange, or else it stands further off with a line to what it names. An angle
    goes with its disc, and is nearest to that one.
12. The service never invents a part that another day already has, whether it's published, waiting
    or booked.
13. If my solutions can't be saved, the health check says so, for at least a minute. It says so even
    if nobody is playing, since it makes a trial save every 30 seconds. A trial that has taken 25
    seconds counts as failing.

## Other rules
**The press**
- The sheet is 2 mm thick, with no bend radius, stretch or springback. It rests on the die's
  shoulders, and both sides rise by half of the bend's angle. Only that swing is checked: the sheet
  is taken to slide in and out of the press sideways.
- Touching isn't a hit: it takes an overlap of more than 0.05 mm. The sheet's edges count as rounded,
  and so reach 1 mm past their flanges. A flange that's wholly inside a tool hits it.
- A step is drawn smaller if that's what it takes to show the whole sheet.
- A build whose tools are different won't start if it fails the solution of a saved part or a
  booking, or finds a sequence that beats today's or tomorrow's par. Go back to the earlier build, or
  start on a new `DATA` folder.

**Days**
- Invented parts have four bends on Monday and Tuesday, five on Wednesday and Thursday, and six on
  other days. At most a quarter of the orders of those bends can work.
- If the server is off for several days, it doesn't invent parts for the days that it missed.
- If the clock jumps ahead, each day that it passes is closed for good, booked ones too. If it's set
  back to before a day's morning, that day is waiting again, unless it's closed or has had a ranked
  solution, even from a player who has since left.
- A day's hours are fixed a day ahead, so a change of `SHOP_ZONE` takes up to two days to have its
  effect. When it does, there are some hours with no open part, or with two. `today` is then the one
  with the later date, even before the other's `closes`.

**Players and rankings**
- Anyone may join. Players' names and scores are public. Their ranked steps come out with the shop's
  solution, when the day's close has been saved.
- Within a tie, the earlier solution is listed first.
- Failed and practice attempts change nothing.
- An `idempotency-key` header is ignored. A solution that's sent again is judged again, and then
  isn't a new best.
- Deleting an account removes its entries and their steps from every ranking, closed ones too, and
  those below move up a moment later.

**Bookings**
- An empty `INSTRUCTOR_KEY` counts as not set, and spaces at its ends aren't part of it.
- A title's and a lesson's characters are Unicode code points. Both are kept just as they're sent.
- A `:day` under /schedule that's neither `today` nor a date gets 404.
- If a day's booking is still being saved at its morning, requests for parts wait until it has been.
