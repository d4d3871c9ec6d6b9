# Which Bend Comes First
A daily sheet metal puzzle, as an HTTP service. Each morning it publishes the side view of a part.
You choose the order of its bends, which way the sheet faces and which punch to use. The service
swings the sheet through each bend, reports what it hits, and ranks the day's solutions by flips and
then tool changes. It invents the parts, unless the instructor has booked one of the shop's own.

## Running it
    stet build
    tmp/main

It listens on `HOST`:`PORT` (127.0.0.1:8080) and keeps its data in the folder `DATA` (data). A day
begins at 06:00 in `SHOP_ZONE` (UTC), which takes a name such as Europe/Berlin. `INSTRUCTOR_KEY`, of
at least 16 characters, lets the instructor in. Without it, nobody can check or book a part.

## Playing
Join, and put the token from the reply in `TOKEN`:

    curl 127.0.0.1:8080/join --json '{"name": "ann", "password": "a long password"}'

Look at the part and the machine, try a first step, and see the ranking:

    curl 127.0.0.1:8080/parts/today
    curl 127.0.0.1:8080/parts/today/side-view.svg -o part.svg
    curl 127.0.0.1:8080/machine.svg -o machine.svg
    curl 127.0.0.1:8080/parts/today/attempts -H "Authorization: Bearer $TOKEN" \
      --json '{"steps": [{"bend": 2, "up": "top", "into_machine": "start", "punch": "straight"}]}'
    curl 127.0.0.1:8080/parts/today/ranking

A part has `flanges`, in millimeters, and `bends`, in degrees from flat. Both are numbered from 1,
beginning at the sheet's start, so bend 1 joins flanges 1 and 2. Its `par` is the best possible score.
A booked part has a `title` and may have a `lesson`, and both are null for an invented one.

| A step's | Is |
|-|-|
| `bend` | The number of the bend to make |
| `up` | The face under the punch: `top` for a positive bend, and `bottom` for a negative one |
| `into_machine` | The end of the sheet that points away from you, `start` or `end`. The frame is 160 mm behind the punch |
| `punch` | `straight` is tall and slim. `gooseneck` has a throat on your side, for a flange that comes back. `acute` is short and thick, and the only one for bends of much over 100° |

Changing `up`, `into_machine` or both between two steps is one flip, and changing `punch` is one tool
change. An attempt's `outcome` is `formed`, `unfinished` if it's clear so far, or `failed`, with a
`failure` such as this:

    {"step": 2, "reason": "collision", "angle": 67, "collisions": [{"flange": 1, "hits": "punch"}]}

A flange can hit the `punch`, `ram`, `die`, `bed` or `frame`, or the `sheet` at `other_flange`. The
other reasons are `wrong_face`, `already_bent` and `no_such_bend`. Try as often as you like: your
best solution of the day is the one that's ranked.

| Route | Needs a token | Does |
|-|-|-|
| `POST /join`, `POST /login` | | Take a name and a password, and return a token |
| `POST /logout`, `DELETE /me` | yes | End the session, or delete the account |
| `GET /machine`, `GET /machine.svg` | | Show the tools' outlines |
| `GET /parts` | | Lists the parts, newest first |
| `GET /parts/:day` | | Shows a part, with the shop's `solution` and any `lesson` once its day is over |
| `GET /parts/:day/side-view.svg` | | Draws the part |
| `POST /parts/:day/attempts` | yes | Judges 1 to 8 steps, and ranks a solution if the day is open |
| `POST /parts/:day/swings.svg` | yes | Draws the same steps in the press, and ranks nothing |
| `GET /parts/:day/my-best` | yes | Shows your best solution and its rank |
| `GET /parts/:day/ranking` | | Lists players, ranks and scores, with each one's `steps` once its day is over |
| `GET /healthz` | | Says whether the server is ready |

`:day` is `today` or a date such as 2027-03-01. A list takes `limit`, up to 200, and `from`, which
is the `next` of the page before.

A place's `steps` is the solution that earned it, which you can send as it is to `swings.svg`, or as
a practice attempt. It's null while the ranking is open, so that nobody can copy it in.

## Booking the shop's own parts
Check a part, and make it a coming day's puzzle:

    curl 127.0.0.1:8080/checks -H "Authorization: Bearer $INSTRUCTOR_KEY" \
      --json '{"flanges": [40, 200, 40], "bends": [90, 90]}'
    curl -X PUT 127.0.0.1:8080/schedule/2027-03-02 -H "Authorization: Bearer $INSTRUCTOR_KEY" \
      --json '{"flanges": [40, 200, 40], "bends": [90, 90], "title": "Cable tray"}'

A part has 1 to 8 bends, of 1 to 135 whole degrees either way. Its flanges are 20 to 400 whole
millimeters, and 1,100 at most in all. A `title` has up to 80 characters and can't be blank, and the
optional `lesson` has up to 1,000.

| Route | Does |
|-|-|
| `POST /checks` | Gives `can_be_made`, `par`, `working_orders` and `steps`, and saves nothing. `steps` is a best solution, or else a longest clear sequence |
| `PUT /schedule/:day` | Books a part in place of whatever was waiting for that day, and gives its check too |
| `GET /schedule` | Lists the `bookings` whose days haven't begun, soonest first |
| `GET /schedule/:day/side-view.svg` | Draws one |
| `DELETE /schedule/:day` | Withdraws one, and that day gets an invented part |

These take only the key. A player's token gets 403, any other caller 401, and bad input 400. After
that, the first of these that applies refuses a booking. Drawing or withdrawing gets the first of
them too, or else 404 if the day has no booking.

| Status | `error` | When |
|-|-|-|
| 409 | `day_has_begun` | Its morning has come, or it's closed, or it has had a ranked solution |
| 422 | `too_far_ahead` | It's more than 90 days after today's day |
| 422 | `cannot_be_made` | No sequence makes the part |
| 409 | `same_part` | The part is published or is booked for another day, which the `message` names. It may be read from its other end, or turned over |

## What's proved, and what's only tested
The proofs assume that the store works as documented, and that the calls return.

| Rule | Proved | Where the proof stops, and tests go on |
|-|-|-|
| Judging | A sequence is `formed` exactly when it makes every bend once, with the right face up, and no collision is found at any whole degree. A failure names the first step at fault and a true reason. A collision has its first angle, and lists exactly the flanges, tools and pairs of flanges that are found to overlap there. | Where the sheet and the tools lie, and whether two shapes overlap. Those are compared with a separate model at every degree, on over 1,000 drawn parts, to within 0.015 mm. |
| Checking | A part is found impossible only if no sequence is judged `formed`. Otherwise its `steps` are, and no such sequence beats their score, which is its `par`. No step in `steps` fails, and no clear sequence is longer. | `working_orders`, which is compared with trying every sequence on 150 parts of up to four bends, and the reply's JSON. The slowest parts that were found take about 0.2 s. |
| Parts | No part is saved or booked without a sequence that's judged `formed`. For a booking, that's judged again when it becomes its day's puzzle. A day never loses its puzzle, changes its hours or closes early. Its part, title and lesson never change while its saved morning is past, or once it's closed or has been solved. | That a part appears each morning at six, that an invented one's order matters, and that players wait for a change that's still being saved at six. |
| Bookings | Only a caller with the instructor's role changes a booking or replaces a waiting part. A day's puzzle is its booking if it has one, and otherwise has no title. | That only the key gives that role, which bookings are refused and why, and what's listed. The last two are compared with a plain calendar, over drawn bookings, withdrawals and days with the server off. |
| Par | `par` is the score of the shop's sequence, and no sequence that's judged `formed` beats it. | It holds for the tools of the build that saved the part. |
| Entries | Only a sequence that's judged `formed` enters a ranking, and only while its day is open. A player who sends one in time is left with one at least as good. Only a better one of theirs replaces it, and it's deleted only once their account is. | That deleting an account does remove its entries, and that entries survive crashes and power failures. |
| Ranks | Flips and tool changes are counted as described above. A rank is one more than the number of players who did better that day, so equal counts share a rank and a better score ranks ahead. | Which players a page lists and in what order, and that each route sends the right player's rank. Those are compared with a plain list, over drawn tries, leavers and power failures. |
| Players' steps | A place that's listed has the score of its player's entry for that day. It has that entry's steps if the day is closed, and otherwise none, so steps come out only when the ranking can take no more entries, whatever the clock says. | That an entry has the steps that were sent, that the reply puts each place beside the right name, and that no other route shows them to anyone else. |
| Tomorrow's part | Looking up a day gives the same puzzle, or the same refusal, whatever part is waiting for its morning, and whether or not that's booked. A part is found by its date from that morning on, and is neither found nor listed before. | That every route goes through that lookup, and the list's `next`. The morning is the one that's saved with the part, by the server's clock. All the routes are tested to reply alike with two different parts waiting, and with a day booked or not. |
| The shop's sequence, and the lesson | Players are given them only once the puzzle can never take another entry. Until then, `GET /parts/:day` shows the same for any sequence with that score, and for any lesson. | The other routes, which are tested in the same way. Nothing checks how long a reply takes. |

**Only tested:** that bookings survive crashes, that the key is never saved or logged, that asking
again and again stores nothing more, what the JSON and the drawings say, and that each drawing shows
the whole sheet.

**Checked as it runs:** every change is checked against the rules about what's saved, except those
about `par`. Each start judges every saved solution and booking again, and searches today's and
tomorrow's parts for a better par, in case the tools have changed. That search judges only its first
candidate, so it can miss one. Players' entries aren't judged again. Each entry on a ranking's page
is checked to be that day's.
