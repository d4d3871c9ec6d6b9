# Reviews

## 2027-01-09, at 6d3497f
One small bug, in the side view. I found none in judging, checking, ranking, booking or secrecy.

### Bug: a side view can hide a bend's angle, and put another bend's beside it
- **Input:** book `{"flanges": [20, 20, 20, 20, 20], "bends": [30, -90, -90, 45], "title": "x"}` for a
  coming day, and look at `GET /schedule/:day/side-view.svg`. Players get the same drawing.
- **Right answer:** bend 1 reads 30° and bend 4 reads 45°. SPEC.md gives apprentices the side view
  as the puzzle, so its numbers have to be readable.
- **What it did:** bend 4's disc covers all of bend 1's "30°" but the 3. Bend 4's "45" touches bend
  1's disc, so bend 1 seems to be 45°.
- **Also:** in 20,40,40,25,25 / -120,135,60,-30, "120°" and "30°" are printed on top of each other.
  In 25,30,25,30,20 / -120,-90,30,45, so are "30°" and "start". Of 1,576 random parts that could be
  booked, with short flanges and the designer's angles, 8 had two labels in nearly the same spot. The
  JSON's numbers are right.

### For the owner to decide
The first four were seen on the simulated clock and disk. NOTES.md names the first three.
1. **A clock that's briefly ahead spoils bookings for good.** On 03-01, with a part booked for 03-05,
   I put the clock 30 days ahead for a minute. Nobody could be ranked on 03-01 or 03-02. The booking
   left `GET /schedule`, and on 03-05 it appeared closed, with its solution and lesson. Neither the
   day (`day_has_begun`) nor the part (`same_part`) could be booked again. You've settled that the
   clock is trusted, but should the instructor be able to get such a part back?
2. **A part that players have seen can be replaced,** if nobody has solved it and the clock is set
   back across six. That's as you settled it.
3. **Changing `SHOP_ZONE`** from UTC to America/Los_Angeles on 03-01 left no open part from 06:00 to
   14:00 UTC on 03-03.
4. **With the disk full for two days,** `today` stayed at the day before, with no solution shown, and
   a booked part didn't appear. It did within two minutes of there being room.
5. **Leaving takes a password, which neither README.md nor NOTES.md says.** With a token that's over
   ten minutes old and no body, `DELETE /me` gets 403 "the password is wrong". It works with
   `{"password": …}`.
6. **Anyone can take a name that looks like another's,** such as "аnn" with a Cyrillic а beside "ann",
   or the name "instructor". A class would take the steps beside it for that person's.

### What I tried
- **Geometry and search:** a separate model, written from NOTES.md and `GET /machine`, agreed on `par`,
  `working_orders` and the length of `steps` for 420 parts of 1 to 8 bends. It agreed on the step,
  angle and hits of 500 attempts. 1,500 parts fared the same from their other end or turned over.
  The slowest check took 0.25 s.
- **A real six o'clock,** on the built server: 40 players sent 1,705 solutions across it, while the
  instructor kept rebooking the next day. No timely solution was lost, and no late one was ranked.
  Steps came out only after six, each beside its sender, and only the last booking was ever seen.
  Ranks and pages held after a kill, and after a player left and their name was taken again.
- **Strangers, repeats and races:** missing, wrong and player's tokens on the instructor's routes,
  one part booked for 20 days at once, one name joined 8 times at once, and one solution sent 40 times.
- **Odd input:** names, titles, keys, dates, cursors, numbers, and parts and days at their limits.
- **Storage:** a cut or damaged journal, and a second server on one folder, are refused at the start.
- **Simulated:** a start with the clock 30 days behind, the morning that daylight saving begins, and a
  failing or very slow disk under a booking just before six.
- **Not tried:** a build with different tools, which you've ruled out.

## 2027-01-09, at 45e370c
I looked where the review above didn't, and found no new bug.

**The bug above is still there, and reaches invented parts too.** Of 3,000 parts from the designer, 9
had two labels in nearly the same spot, which is about one daily puzzle a year. In
20,25,25,25,50,30 / 90,-60,135,-45,-90, "60°" and "45°" are printed on top of each other.

### For the owner to decide
1. **`/healthz` says `ok` while nothing can be saved.** I replaced the data folder with a copy while
   the server ran. Solutions and logins got 503 for the 150 s that I watched, and `/healthz` kept
   giving 200, so a monitor wouldn't notice a day's play being refused. The log does say so, and
   nothing that had been acknowledged was lost.
2. **A token ends 30 days after its login,** even for someone who plays daily, and then gets 401.
   Neither README.md nor NOTES.md says so. A player who has forgotten their password by then has
   lost that name for good, since no route resets a password or removes another's account.
3. **An invented part can repeat an earlier one,** whose solution is public by then. Among 12,000
   four-bend designs, 17 pairs were the same part. That's about a 3% chance in five years.
4. **After a change of tools, a booking can keep a par that can be beaten,** as README.md allows. I
   booked 78,78,78 / 10,10 three days ahead, on a build whose frame was 10 mm nearer. The committed
   build started, and listed it with one flip, while `POST /checks` gave none.
5. **A reply's time gives a faint hint of a booking,** which README.md says nothing checks. The 404
   for tomorrow took about 0.2 µs longer when it had a 4,000-byte lesson. That took 15,000 requests on
   the same machine, and a booking with no lesson didn't show. I'd leave it.

### What I tried
- **Old data:** folders saved by builds of b820fb5, 70bb394 and fdba96f kept their open day's part,
  ranks, steps and logins, and fdba96f's its booking. With other tools, a booking that now fails and
  a beatable par for tomorrow each stopped the start, as NOTES.md says.
- **`swings.svg`:** for 2,000 attempts, each panel's words and red flanges matched the attempt's
  report, and its sheet matched my own model. I read all drawings as coordinates, with no renderer.
- **Size and load:** 5,400 ranked players, after 600 more had left and a kill, matched a plain list on
  every page. 90 of the slowest bookings at once took 8 s. One player on 600 connections didn't hold
  up another, or the instructor. 6,400 withdrawals each invented a part within 0.1 s.
- **Accounts and settings:** logging out, wrong passwords, 100 joins at once, names in other scripts,
  a kill straight after leaving (60 times), odd idempotency keys, and unusual zones and instructor's
  keys. Only a key with a tab inside it was accepted at the start and then never matched.
- **Storage:** a data folder that's removed, moved or replaced in use, or reached through a link.
- **Simulated:** a booking at six on a disk that stalls for up to ten minutes or fails, with a hang-up,
  a kill or a power cut. Players never saw one part and then another. Solutions sent just before six
  on a slow disk were all ranked. Parts kept coming after the clock had been 400 days ahead, and
  through 400 days with both changes of daylight saving and a leap day.
