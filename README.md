# Which Bend Comes First
A daily sheet metal puzzle, as an HTTP service. Each morning it publishes the side view of a part.
You choose the order of its bends, which way the sheet faces and which punch to use. The service
swings the sheet through each bend, reports what it hits, and ranks the day's solutions by flips and
then tool changes.

## Running it
    stet build
    tmp/main

It listens on `HOST`:`PORT` (127.0.0.1:8080) and keeps its data in the folder `DATA` (data). A day
begins at 06:00 in `SHOP_ZONE` (UTC), which takes a name such as Europe/Berlin.

## Playing
Join, and put the token from the reply in `TOKEN`:

    curl 127.0.0.1:8080/join --json '{"name": "ann", "password": "a long password"}'

Look at the part and the machine, try a first step, and see the ranking:

    curl 127.0.0.1:8080/parts/today
    curl 127.0.0.1:8080/parts/today/side-view.svg -o part.svg
    curl 127.0.0.1:8080/machine.svg -o machine.svg
    curl 127.0.0.1:8080/parts/today/attempts -H "Authorization: Bearer $TOKEN" \
      --json '{"steps": [{"bend": 2, "up": "top", "into_machine": "start", "punch": "straight"}]}'
    curl 127.0.0.1:8080/parts/today/ranking

A part has `flanges`, in millimeters, and `bends`, in degrees from flat. Both are numbered from 1,
beginning at the sheet's start, so bend 1 joins flanges 1 and 2. Its `par` is the best possible score.

| A step's | Is |
|-|-|
| `bend` | The number of the bend to make |
| `up` | The face under the punch: `top` for a positive bend, and `bottom` for a negative one |
| `into_machine` | The end of the sheet that points away from you, `start` or `end`. The frame is 160 mm behind the punch |
| `punch` | `straight` is tall and slim. `gooseneck` has a throat on your side, for a flange that comes back. `acute` is short and thick, and the only one for bends of 120° and 135° |

Changing `up`, `into_machine` or both between two steps is one flip, and changing `punch` is one tool
change. An attempt's `outcome` is `formed`, `unfinished` if it's clear so far, or `failed`, with a
`failure` such as this:

    {"step": 2, "reason": "collision", "angle": 67, "collisions": [{"flange": 1, "hits": "punch"}]}

A flange can hit the `punch`, `ram`, `die`, `bed` or `frame`, or the `sheet` at `other_flange`. The
other reasons are `wrong_face`, `already_bent` and `no_such_bend`. Try as often as you like: your
best solution of the day is the one that's ranked.

| Route | Needs a token | Does |
|-|-|-|
| `POST /join`, `POST /login` | | Take a name and a password, and return a token |
| `POST /logout`, `DELETE /me` | yes | End the session, or delete the account |
| `GET /machine`, `GET /machine.svg` | | Show the tools' outlines |
| `GET /parts` | | Lists the parts, newest first |
| `GET /parts/:day` | | Shows a part, with the shop's `solution` once its day is over |
| `GET /parts/:day/side-view.svg` | | Draws the part |
| `POST /parts/:day/attempts` | yes | Judges 1 to 8 steps, and ranks a solution if the day is open |
| `POST /parts/:day/swings.svg` | yes | Draws the same steps in the press, and ranks nothing |
| `GET /parts/:day/my-best` | yes | Shows your best solution and its rank |
| `GET /parts/:day/ranking` | | Lists players, ranks and scores |
| `GET /healthz` | | Says whether the server is ready |

`:day` is `today` or a date such as 2027-03-01. A list takes `limit`, up to 200, and `from`, which
is the `next` of the page before.

## What's proved, and what's only tested
The proofs assume that the store works as documented, and that the calls return.

| Rule | Proved | Where the proof stops, and tests go on |
|-|-|-|
| Judging | A sequence is `formed` exactly when it makes every bend once, with the right face up, and no collision is found at any whole degree. A failure names the first step at fault and a true reason. A collision has its first angle, and lists exactly the flanges, tools and pairs of flanges that are found to overlap there. | Where the sheet and the tools lie, and whether two shapes overlap. Those are compared with a separate model at every degree, on over 1,000 drawn parts, to within 0.015 mm. |
| Parts | No part is saved without a sequence that's judged `formed`. A saved part never changes or goes away, and its day never closes early. | That a part appears each morning at six, and that its order matters. |
| Par | `par` is the score of the shop's sequence, and no sequence that's judged `formed` beats it. | It holds for the tools of the build that saved the part. |
| Entries | Only a sequence that's judged `formed` enters a ranking, and only while its day is open. A player who sends one in time is left with one at least as good. Only a better one of theirs replaces it, and it's deleted only once their account is. | That deleting an account does remove its entries, and that entries survive crashes and power failures. |
| Ranks | Flips and tool changes are counted as described above. A rank is one more than the number of players who did better that day, so equal counts share a rank and a better score ranks ahead. | Which players a page lists, with which scores and in what order, and that each route sends the right player's rank. Those are compared with a plain list, over drawn tries, leavers and power failures. |
| Tomorrow's part | Looking up a day gives the same puzzle, or the same refusal, whatever part is waiting for its morning. A part is found by its date from that morning on, and is neither found nor listed before. | That every route goes through that lookup, and the list's `next`. The morning is the one that's saved with the part, by the server's clock. All the routes are tested to reply alike with two different parts waiting. |
| The shop's sequence | It's given out only once its puzzle can never take another entry. Until then, `GET /parts/:day` shows the same for any sequence with that score. | The other routes, which are tested in the same way. Nothing checks how long a reply takes. |

**Only tested:** that nobody sees another player's steps, that asking again and again stores nothing
more, what the JSON and the drawings say, and that each drawing shows the whole sheet.

**Checked as it runs:** every change is checked against the rules about what's saved, except the one
about `par`. Each start judges every saved solution again, and searches the days that aren't over for
a better par, in case the tools have changed. That search judges only its first candidate, so it can
miss one. Players' entries aren't judged again.
