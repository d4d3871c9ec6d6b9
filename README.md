# Which Bend Comes First
A daily sheet metal puzzle, as an HTTP service. Each morning it publishes the side view of a part.
You choose the order of its bends, which way the sheet faces and which punch to use. The service
swings the sheet through each bend, reports what it hits, and ranks the day's solutions by flips and
then tool changes. It invents the parts, unless the instructor has booked one of the shop's own.

## Running it
    stet build
    tmp/main

It listens on `HOST`:`PORT` (127.0.0.1:8080) and keeps its data in the folder `DATA` (data). A day
begins at 06:00 in `SHOP_ZONE` (UTC), which takes a name such as Europe/Berlin. `INSTRUCTOR_KEY`, of
at least 16 characters, lets the instructor in. Without it, nobody can check or book a part.

Point a monitor at `GET /healthz`. It gives 503 within a minute of a save failing, as on a full disk,
and 200 within two minutes of saving being possible again. Parts and rankings can be read meanwhile.

## Playing
Join, and put the token from the reply in `TOKEN`:

    curl 127.0.0.1:8080/join --json '{"name": "ann", "password": "a long password"}'

A token ends 30 days after its login, however often it's used, and `POST /login` gives another. A
forgotten password can't be reset.

A new name that has letters from more than one of the Latin, Greek and Cyrillic alphabets gets 400
`bad_name`, and "instructor", in any mix of capitals, gets 409 `taken`. Other look-alikes, such as
"b0b" beside "bob", get through, and accounts that are older than this rule keep their names.

Look at the part and the machine, try a first step, and see the ranking:

    curl 127.0.0.1:8080/parts/today
    curl 127.0.0.1:8080/parts/today/side-view.svg -o part.svg
    curl 127.0.0.1:8080/machine.svg -o machine.svg
    curl 127.0.0.1:8080/parts/today/attempts -H "Authorization: Bearer $TOKEN" \
      --json '{"steps": [{"bend": 2, "up": "top", "into_machine": "start", "punch": "straight"}]}'
    curl 127.0.0.1:8080/parts/today/ranking

A part has `flanges`, in millimeters, and `bends`, in degrees from flat. Both are numbered from 1,
beginning at the sheet's start, so bend 1 joins flanges 1 and 2. Its `par` is the best possible score.
A booked part has a `title` and may have a `lesson`, and both are null for an invented one.

| A step's | Is |
|-|-|
| `bend` | The number of the bend to make |
| `up` | The face under the punch: `top` for a positive bend, and `bottom` for a negative one |
| `into_machine` | The end of the sheet that points away from you, `start` or `end`. The frame is 160 mm behind the punch |
| `punch` | `straight` is tall and slim. `gooseneck` has a throat on your side, for a flange that comes back. `acute` is short and thick, and the only one for bends of much over 100° |

Changing `up`, `into_machine` or both between two steps is one flip, and changing `punch` is one tool
change. An attempt's `outcome` is `formed`, `unfinished` if it's clear so far, or `failed`, with a
`failure` such as this:

    {"step": 2, "reason": "collision", "angle": 67, "collisions": [{"flange": 1, "hits": "punch"}]}

A flange can hit the `punch`, `ram`, `die`, `bed` or `frame`, or the `sheet` at `other_flange`. The
other reasons are `wrong_face`, `already_bent` and `no_such_bend`. Try as often as you like: your
best solution of the day is the one that's ranked.

| Route | Needs a token | Does |
|-|-|-|
| `POST /join`, `POST /login` | | Take a name and a password, and return a token |
| `POST /logout`, `DELETE /me` | yes | End the session, or delete the account |
| `GET /machine`, `GET /machine.svg` | | Show the tools' outlines |
| `GET /parts` | | Lists the parts, newest first |
| `GET /parts/:day` | | Shows a part, with the shop's `solution` and any `lesson` once its day is over |
| `GET /parts/:day/side-view.svg` | | Draws the part |
| `POST /parts/:day/attempts` | yes | Judges 1 to 8 steps, and ranks a solution if the day is open |
| `POST /parts/:day/swings.svg` | yes | Draws the same steps in the press, and ranks nothing |
| `GET /parts/:day/my-best` | yes | Shows your best solution and its rank |
| `GET /parts/:day/ranking` | | Lists players, ranks and scores, with each one's `steps` once its day is over |
| `GET /healthz` | | Says whether the server is ready, and can save |

`:day` is `today` or a date such as 2027-03-01. A list takes `limit`, up to 200, and `from`, which
is the `next` of the page before.

From ten minutes after logging in, `DELETE /me` needs your password, as `{"password": "…"}`. Without
one it gets 403 `password_needed`, and with a wrong one 403 `bad_password`.

A place's `steps` is the solution that earned it, which you can send as it is to `swings.svg`, or as
a practice attempt. It's null while the ranking is open, so that nobody can copy it in.

## Booking the shop's own parts
Check a part, and make it a coming day's puzzle:

    curl 127.0.0.1:8080/checks -H "Authorization: Bearer $INSTRUCTOR_KEY" \
      --json '{"flanges": [40, 200, 40], "bends": [90, 90]}'
    curl -X PUT 127.0.0.1:8080/schedule/2027-03-02 -H "Authorization: Bearer $INSTRUCTOR_KEY" \
      --json '{"flanges": [40, 200, 40], "bends": [90, 90], "title": "Cable tray"}'

A part has 1 to 8 bends, of 1 to 135 whole degrees either way. Its flanges are 20 to 400 whole
millimeters, and 1,100 at most in all. A `title` has up to 80 characters and can't be blank, and the
optional `lesson` has up to 1,000.

| Route | Does |
|-|-|
| `POST /checks` | Gives `can_be_made`, `par`, `working_orders` and `steps`, and saves nothing. `steps` is a best solution, or else a longest clear sequence |
| `PUT /schedule/:day` | Books a part in place of whatever was waiting for that day, and gives its check too |
| `GET /schedule` | Lists the `bookings` whose days haven't begun, soonest first |
| `GET /schedule/:day/side-view.svg` | Draws one |
| `DELETE /schedule/:day` | Withdraws one, and that day gets an invented part |

These take only the key. A player's token gets 403, any other caller 401, and bad input 400. After
that, the first of these that applies refuses a booking. Drawing or withdrawing gets the first of
them too, or else 404 if the day has no booking.

| Status | `error` | When |
|-|-|-|
| 409 | `day_has_begun` | Its morning has come, or it's closed, or it has had a ranked solution |
| 422 | `too_far_ahead` | It's more than 90 days after today's day |
| 422 | `cannot_be_made` | No sequence makes the part |
| 409 | `same_part` | The part is published or is booked for another day, which the `message` names. It may be read from its other end, or turned over |

A part that's invented is never the same, in that sense, as any other day's. But a booking isn't
compared with an invented part that's waiting for its morning, since a refusal would show it. So a
booking can, by chance, repeat tomorrow's part.

## What's proved, and what's only tested
The proofs cover the code that judges, searches, ranks and saves. They assume that the store works as
documented, and that the code runs to its end. These gaps apply to every rule below:

- **Finding a collision is only tested:** where the sheet and the tools lie, and whether two shapes
  overlap. That's compared with a separate model at every degree, on over 1,000 random parts, to
  within 0.015 mm. Below, a sequence "makes the part" if the service judges it `formed`.
- **The routes are only tested:** that each hands the proved code the right day, player and steps,
  and replies with its answer. So is which part `today` means.
- **Surviving a crash or a power failure is only tested.**

| Rule | Proved | Only tested |
|-|-|-|
| Judging | A sequence is `formed` exactly when it makes every bend once, with the right face up, and no collision is found at any whole degree. A failure names the first step at fault and a true reason. A collision has its first angle, and lists all the hits that are found there, and no others. | What the drawings say, and that each shows the whole sheet. That a side view's labels touch nothing and can't be mistaken, which is read back from the drawings of over 3,000 parts, with the widths of a wide sans-serif font. |
| Checking | A part is called impossible only if no sequence makes it. Then `steps` goes as far as any sequence can without failing. Otherwise `steps` makes the part, at par. | `working_orders`, which is compared with trying every sequence on 150 parts of up to four bends. The slowest parts that were found take about 0.25 s. |
| Parts | No part is saved or booked without a sequence that makes it. A day never loses its puzzle, changes its hours or closes early. Its part, title and lesson can't change while the clock is past its morning, or ever again once it's closed or solved. When a part is invented, no other day has the same one, published, waiting or booked. | Which parts count as the same. That a part appears each morning at six, and closes the next. That an invented one's order matters. That players wait for a booking that's still being saved at six. |
| Bookings | Only the instructor changes a booking, or replaces a part that's waiting for its morning. A booked day's puzzle has the booking's part and title, and any other day's has no title. | That only the key makes a caller the instructor. That the puzzle has the booking's lesson. Which bookings are refused and why, including `same_part`, and which are listed. |
| Par | `par` is the score of the shop's sequence, and no sequence that makes the part beats it, with the tools of the build that saved or booked the part. | |
| Entries | Only a sequence that makes the part enters a ranking, and only while its day is open. A player whose solution is judged in time is left with one at least as good, unless saving it fails. Only a better one of theirs replaces it, and it's deleted only once their account is. | That the entry has the very steps that were sent, and `is_new_best`. That deleting an account does remove its entries. |
| Ranks | Flips and tool changes are counted as described above. A rank is one more than the number of players who did better that day, so equal counts share a rank and a better score ranks ahead. | Which players a page lists, their order, and the count of `players`. |
| Players' steps | A place in a ranking has the score of its player's entry for that day. It has that entry's steps once the day is closed, and none before. So steps come out only when the ranking can take no more entries, whatever the clock says. | That each place is shown beside the right name, and that no other route shows a player's steps to anyone else. |
| Tomorrow's part | Before its morning, by the server's clock, a part is neither found nor listed. Looking up a day gives no hint of which part is waiting, or of whether it's booked. From its morning on, a part is found by its date. | That nothing else gives a hint, such as the list's `next`. The routes are tested to reply alike with two different parts waiting, and with a day booked or not. |
| The shop's sequence, and the lesson | `GET /parts` and `GET /parts/:day` show them only once the ranking can take no more entries. Until then, those tell nothing about them but `par`. | That no other route shows them to a player. |

It's also only tested that the key is never saved or logged, that asking again and again stores
nothing more, and that `/healthz` follows a full, failing or hung disk, which is simulated. Nothing
checks whether the time that a reply takes gives a secret away.

**Checked as it runs**
- Every change is checked against the rules about what's saved, except the rule about `par`.
- A booking's sequence is judged again when it becomes its day's puzzle.
- Each entry on a ranking's page is checked to be that day's.
- In case the tools have changed, each start judges the shop's sequence for every saved part and
  booking again, though not players' entries. It also makes a quick search for a better par for
  today's and tomorrow's parts, which can miss one.
