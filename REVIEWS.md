# Reviews

## 2027-01-09, at 6d3497f
One small bug, in the side view. I found none in judging, checking, ranking, booking or secrecy.

### Bug: a side view can hide a bend's angle, and put another bend's beside it
- **Input:** book `{"flanges": [20, 20, 20, 20, 20], "bends": [30, -90, -90, 45], "title": "x"}` for a
  coming day, and look at `GET /schedule/:day/side-view.svg`. Players get the same drawing.
- **Right answer:** bend 1 reads 30° and bend 4 reads 45°. SPEC.md gives apprentices the side view
  as the puzzle, so its numbers have to be readable.
- **What it did:** bend 4's disc covers all of bend 1's "30°" but the 3. Bend 4's "45" touches bend
  1's disc, so bend 1 seems to be 45°.
- **Also:** in 20,40,40,25,25 / -120,135,60,-30, "120°" and "30°" are printed on top of each other.
  In 25,30,25,30,20 / -120,-90,30,45, so are "30°" and "start". Of 1,576 random parts that could be
  booked, with short flanges and the designer's angles, 8 had two labels in nearly the same spot. The
  JSON's numbers are right.

### For the owner to decide
The first four were seen on the simulated clock and disk. NOTES.md names the first three.
1. **A clock that's briefly ahead spoils bookings for good.** On 03-01, with a part booked for 03-05,
   I put the clock 30 days ahead for a minute. Nobody could be ranked on 03-01 or 03-02. The booking
   left `GET /schedule`, and on 03-05 it appeared closed, with its solution and lesson. Neither the
   day (`day_has_begun`) nor the part (`same_part`) could be booked again. You've settled that the
   clock is trusted, but should the instructor be able to get such a part back?
2. **A part that players have seen can be replaced,** if nobody has solved it and the clock is set
   back across six. That's as you settled it.
3. **Changing `SHOP_ZONE`** from UTC to America/Los_Angeles on 03-01 left no open part from 06:00 to
   14:00 UTC on 03-03.
4. **With the disk full for two days,** `today` stayed at the day before, with no solution shown, and
   a booked part didn't appear. It did within two minutes of there being room.
5. **Leaving takes a password, which neither README.md nor NOTES.md says.** With a token that's over
   ten minutes old and no body, `DELETE /me` gets 403 "the password is wrong". It works with
   `{"password": …}`.
6. **Anyone can take a name that looks like another's,** such as "аnn" with a Cyrillic а beside "ann",
   or the name "instructor". A class would take the steps beside it for that person's.

### What I tried
- **Geometry and search:** a separate model, written from NOTES.md and `GET /machine`, agreed on `par`,
  `working_orders` and the length of `steps` for 420 parts of 1 to 8 bends. It agreed on the step,
  angle and hits of 500 attempts. 1,500 parts fared the same from their other end or turned over.
  The slowest check took 0.25 s.
- **A real six o'clock,** on the built server: 40 players sent 1,705 solutions across it, while the
  instructor kept rebooking the next day. No timely solution was lost, and no late one was ranked.
  Steps came out only after six, each beside its sender, and only the last booking was ever seen.
  Ranks and pages held after a kill, and after a player left and their name was taken again.
- **Strangers, repeats and races:** missing, wrong and player's tokens on the instructor's routes,
  one part booked for 20 days at once, one name joined 8 times at once, and one solution sent 40 times.
- **Odd input:** names, titles, keys, dates, cursors, numbers, and parts and days at their limits.
- **Storage:** a cut or damaged journal, and a second server on one folder, are refused at the start.
- **Simulated:** a start with the clock 30 days behind, the morning that daylight saving begins, and a
  failing or very slow disk under a booking just before six.
- **Not tried:** a build with different tools, which you've ruled out.
