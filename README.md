# Which Bend Comes First
This is a daily puzzle for apprentices in a sheet metal shop, and it runs as an HTTP service.

A press brake forms a part one bend at a time, by pushing a punch into the sheet. If the bends come
in the wrong order, the growing part swings into the machine, or into itself. Each morning the
service shows the side view of a finished part. You choose the order of its bends, which way the
sheet faces and which punch to use. The service swings the sheet through each bend, tells you what it
hits, and ranks the day's solutions. It invents the parts, unless the instructor has booked one of
the shop's own.

## Starting it
The examples on this page run in order in one shell, and need `curl` and `jq`. These lines build the
server, start it on an empty folder, and wait until it's ready:

```sh
stet build
export INSTRUCTOR_KEY=a-key-for-trying-it-out
DATA=$(mktemp -d) tmp/main > tmp/server.log 2>&1 &
curl -s --retry 10 --retry-connrefused 127.0.0.1:8080/healthz
```

## Playing a day's part
Join, and keep the token from the reply. Then look at today's part, and save pictures of the part and
the machine, which a browser can open:

```sh
TOKEN=$(curl -s 127.0.0.1:8080/join --json '{"name": "ann", "password": "a long password"}' | jq -r .token)
curl -s 127.0.0.1:8080/parts/today | jq -c '{day, flanges, bends, par}'
curl -s 127.0.0.1:8080/parts/today/side-view.svg -o tmp/part.svg
curl -s 127.0.0.1:8080/machine.svg -o tmp/machine.svg
```

A part's `flanges` are its flat stretches, in millimeters, and its `bends` are in degrees from flat.
Both are numbered from 1, beginning at the sheet's start, so bend 1 joins flanges 1 and 2. Its `par`
is the best possible score.

An attempt is a list of steps, and each step makes one bend. It can stop short of the finished part,
so try a first step, and save a picture of it in the press:

```sh
STEPS='{"steps": [{"bend": 1, "up": "top", "into_machine": "start", "punch": "straight"}]}'
curl -s 127.0.0.1:8080/parts/today/attempts -H "Authorization: Bearer $TOKEN" --json "$STEPS" | jq
curl -s 127.0.0.1:8080/parts/today/swings.svg -H "Authorization: Bearer $TOKEN" --json "$STEPS" -o tmp/swings.svg
```

- `bend` is the number of the bend to make.
- `up` is the face under the punch. It has to be `top` for a positive bend, and `bottom` for a
  negative one.
- `into_machine` is the end of the sheet that points away from you, `start` or `end`. The machine's
  frame is 160 mm behind the punch.
- `punch` is one of three. `straight` is tall and slim. `gooseneck` has a throat on your side, for a
  flange that comes back. `acute` is short and thick, and the only one for bends of much over 100°.

The reply's `outcome` is `formed` if you've made the part, and `unfinished` if it's clear so far.
Otherwise it's `failed`, as this step may well be on today's part, and `failure` says why:

    {"step": 2, "reason": "collision", "angle": 67, "collisions": [{"flange": 1, "hits": "punch"}]}

That lists every flange that hits at that angle. A flange can hit the `punch`, `ram`, `die`, `bed` or
`frame`, or the `sheet` at `other_flange`. The other reasons are `wrong_face`, `already_bent` and
`no_such_bend`.

Try as often as you like, since only your best solution of the day is ranked. Fewer flips rank
higher, and then fewer tool changes. Changing `up`, `into_machine` or both between two steps is one
flip, and changing `punch` is one tool change. Equal scores share a rank, so ranks may go 1, 1, 3.

The day closes at six the next morning. Its part then shows the shop's `solution`, and each place in
its ranking shows the `steps` that earned it. Until then those are null, so that nobody can copy
them. You can send them as they are to `swings.svg`, and you can still try a closed part for practice.

## Booking one of the shop's parts
The instructor is whoever has the key that the server was started with. They can check whether a part
can be made, and book it for a coming day. This books a cable tray for the day on which today's part
closes, and lists the bookings:

```sh
curl -s 127.0.0.1:8080/checks -H "Authorization: Bearer $INSTRUCTOR_KEY" \
  --json '{"flanges": [40, 200, 40], "bends": [90, 90]}' | jq -c
NEXT_DAY=$(curl -s 127.0.0.1:8080/parts/today | jq -r '.closes[:10]')
curl -s -X PUT "127.0.0.1:8080/schedule/$NEXT_DAY" -H "Authorization: Bearer $INSTRUCTOR_KEY" \
  --json '{"flanges": [40, 200, 40], "bends": [90, 90], "title": "Cable tray"}' | jq -c
curl -s 127.0.0.1:8080/schedule -H "Authorization: Bearer $INSTRUCTOR_KEY" | jq -c
```

A part has 1 to 8 bends, of 1 to 135 whole degrees either way. Its flanges are 20 to 400 whole
millimeters, and 1,100 at most in all. A booking's `title` has up to 80 characters and can't be blank.
It may also have a `lesson` of up to 1,000, which players see once the day is over. Both are null for
an invented part.

A check gives `can_be_made`, `par`, `steps` and `working_orders`, which is how many orders of the
bends can work. `steps` is a best solution, or if there's none, a longest sequence that's clear. So to
see a ranking without solving today's part yourself, check that part and send its steps as Ann. The
last line stops the server.

```sh
PART=$(curl -s 127.0.0.1:8080/parts/today | jq '{flanges, bends}')
STEPS=$(curl -s 127.0.0.1:8080/checks -H "Authorization: Bearer $INSTRUCTOR_KEY" --json "$PART" | jq '{steps}')
curl -s 127.0.0.1:8080/parts/today/attempts -H "Authorization: Bearer $TOKEN" --json "$STEPS" | jq -c
curl -s 127.0.0.1:8080/parts/today/ranking | jq -c
kill $!
```

## What's proved, and what's only tested
A rule that's proved holds for every input. A rule that's only tested has held for the inputs that
were tried. The proofs cover the code that judges, searches, ranks and saves. They assume that the
store works as documented, and that the code runs to its end.

Three things are only tested, and every rule below depends on them:

- **Finding a collision** means working out where the sheet and the tools lie, and whether two shapes
  overlap. That's compared with a separate model at every degree, on over 1,000 random parts, to
  within 0.015 mm. Below, a sequence "makes the part" if the service judges it `formed`.
- **The routes** have to hand the proved code the right day, player and steps, and reply with its
  answer. That includes which part `today` means.
- **Saved data** has to survive a crash or a power failure.

### Judging and checking
It's proved that a sequence is `formed` exactly when it makes every bend once, with the right face up,
and no collision is found at any whole degree. A failure names the first step at fault and a true
reason. A collision has its first angle, and lists all the hits that are found there, and no others.

It's proved that a check calls a part impossible only if no sequence makes it, and that its `steps`
then go as far as any sequence can without failing. Otherwise they make the part, at par. A part's
`par` is the score of the shop's sequence, and no sequence that makes the part beats it, with the
tools of the build that saved or booked the part.

`working_orders` is only tested, by trying every sequence on 150 parts of up to four bends. It's also
only tested that the drawings say the right things and show the whole sheet. A test reads back the
side views of over 3,000 parts, with the widths of a wide sans-serif font, to see that their labels
touch nothing and can't be mistaken.

### Parts and bookings
It's proved that no part is saved or booked without a sequence that makes it. A day never loses its
puzzle, changes its hours or closes early. Its part, title and lesson can't change while the clock is
past its morning, or ever again once it's closed or solved. When a part is invented, no other day has
the same one, whether published, waiting or booked.

It's proved that only the instructor changes a booking, or replaces a part that's waiting for its
morning. A booked day's puzzle has the booking's part and title, and any other day's has no title.

It's only tested that a part appears each morning at six and closes the next, and that the order of an
invented one's bends matters. It's only tested that nothing but the key makes a caller the instructor,
that a puzzle has its booking's lesson, and that players wait for a booking that's still being saved
at six. The same goes for which parts count as the same, which bookings are refused and why, and which
are listed.

### Rankings
It's proved that only a sequence that makes the part enters a ranking, and only while its day is open.
A player whose solution is judged in time is left with one at least as good, unless saving it fails.
Only a better one of theirs replaces it, and it's deleted only once their account is.

It's proved that flips and tool changes are counted as described above, and that a rank is one more
than the number of players who did better that day. So equal counts share a rank, and a better score
ranks ahead. A place in a ranking has the score of its player's entry for that day.

It's only tested that an entry has the very steps that were sent, that `is_new_best` is right, and
that deleting an account does remove its entries. The same goes for which players a page lists, their
order, the name beside each place, and the count of `players`.

### Secrets
It's proved that a part is neither found nor listed before its morning, by the server's clock, and is
found by its date from then on. Looking up a day gives no hint of which part is waiting, or of whether
it's booked.

It's proved that `GET /parts` and `GET /parts/:day` show the shop's sequence and the lesson only once
the ranking can take no more entries, and until then tell nothing about them but `par`. Likewise, a
place in a ranking has its entry's steps once the day is closed and none before, whatever the clock
says.

It's only tested that nothing else gives these secrets away, such as another route or a list's `next`.
The tests run the server twice, with different secrets, and compare the replies. It's also only tested
that the instructor's key is never saved or logged. Nothing checks whether the time that a reply takes
gives a secret away.

### The server itself
It's only tested that asking again and again stores nothing more, and that `/healthz` follows a full,
failing or hung disk, which is simulated.

The server also makes some checks as it runs. It checks every change against the rules about what's
saved, except the rule about `par`. It judges a booking's sequence again when that becomes its day's
puzzle, and checks that each entry on a ranking's page is that day's. In case the tools have changed,
each start judges the shop's sequence for every saved part and booking again, though not players'
entries. It also makes a quick search for a better par for today's and tomorrow's parts, which can
miss one.

## Reference
### Players' routes
| Route | Needs a token | What it does |
|-|-|-|
| `POST /join`, `POST /login` | | Takes a name and a password, and returns a token |
| `POST /logout`, `DELETE /me` | yes | Ends the session, or deletes the account |
| `GET /machine`, `GET /machine.svg` | | Shows the tools' outlines |
| `GET /parts` | | Lists the parts, newest first |
| `GET /parts/:day` | | Shows a part, with the shop's `solution` and any `lesson` once its day is over |
| `GET /parts/:day/side-view.svg` | | Draws the part |
| `POST /parts/:day/attempts` | yes | Judges 1 to 8 steps, and ranks a solution if the day is open |
| `POST /parts/:day/swings.svg` | yes | Draws the same steps in the press, and ranks nothing |
| `GET /parts/:day/my-best` | yes | Shows your best solution and its rank |
| `GET /parts/:day/ranking` | | Lists players, ranks and scores, with each one's `steps` once its day is over |

`:day` is `today` or a date such as 2027-03-01. A list gives 50 items at a time, or any `limit` from 1
to 200. For the next page, send its `next` as `from`.

### Accounts
A token ends 30 days after its login, however often it's used, and `POST /login` gives another. A
forgotten password can't be reset.

A new name that has letters from more than one of the Latin, Greek and Cyrillic alphabets gets 400
`bad_name`, and "instructor", in any mix of capitals, gets 409 `taken`. Other look-alikes, such as
"b0b" beside "bob", get through, and accounts that are older than this rule keep their names.

From ten minutes after logging in, `DELETE /me` needs your password, as `{"password": "…"}`. Without
one it gets 403 `password_needed`, and with a wrong one 403 `bad_password`.

### The instructor's routes
| Route | What it does |
|-|-|
| `POST /checks` | Checks a part, and saves nothing. The slowest parts that were found take about 0.25 s |
| `PUT /schedule/:day` | Books a part in place of whatever was waiting for that day, and gives its check too |
| `GET /schedule` | Lists the `bookings` whose days haven't begun, soonest first |
| `GET /schedule/:day/side-view.svg` | Draws a booked part |
| `DELETE /schedule/:day` | Withdraws a booking, and that day gets an invented part |

These take only the key. A player's token gets 403, any other caller 401, and bad input 400. After
that, a booking gets the first refusal below that applies. Drawing or withdrawing one also gets
`day_has_begun`, or else 404 if the day has no booking.

| Status | `error` | When |
|-|-|-|
| 409 | `day_has_begun` | The day's morning has come, or it's closed, or it has had a ranked solution |
| 422 | `too_far_ahead` | The day is more than 90 days after today's |
| 422 | `cannot_be_made` | No sequence makes the part |
| 409 | `same_part` | The part is published or is booked for another day, which the `message` names. It may be read from its other end, or turned over |

A part that's invented is never the same, in that sense, as any other day's. But a booking isn't
compared with an invented part that's waiting for its morning, since a refusal would show it. So a
booking can, by chance, repeat tomorrow's part.

### Running it for a shop
| Setting | Default | What it's for |
|-|-|-|
| `HOST`, `PORT` | 127.0.0.1, 8080 | The server listens here |
| `DATA` | data | It keeps its data in this folder |
| `SHOP_ZONE` | UTC | A day begins at 06:00 in this time zone, such as Europe/Berlin |
| `INSTRUCTOR_KEY` | | This secret, of at least 16 characters, lets the instructor in. Without it, nobody can check or book a part |

If the key is too short or the zone is unknown, the server names the setting and exits with 2, before
it touches its data.

Point a monitor at `GET /healthz`. It gives 503 within a minute of a save failing, as on a full disk,
and 200 within two minutes of saving being possible again. Parts and rankings can be read meanwhile.

NOTES.md has the rules that must always hold, and the finer points that this page leaves out.
