# Finish Line Photo Claims

This is an HTTP service that gives a marathon's runners their finish line photos, and keeps anyone
who objects out of what the others share. One server holds one race.

Staff enter the official results. The photo crew upload pictures, and *tag* each person with a box
and as much of their bib as can be read. The service works out how wrong each camera's clock is, and
gives a photo to the runner whose bib and finish time fit a tag. Staff decide the doubtful tags. A
runner claims a private gallery, disputes any photo that they aren't in, and makes expiring links
for their friends. If someone in a photo has opted out, a link crops them out or withholds the
picture.

## Try it

You need `stet`, `bash`, `jq` and curl 7.82 or later, and port 8080 has to be free. From the top of
the project, build the server and start it on an empty folder. The first build takes a few minutes.

```sh
stet build -o tmp/photos
DATA=$(mktemp -d) ORGANIZER_NAME=olga ORGANIZER_PASSWORD='a long password' tmp/photos
```

Once it says that it's listening, run this in a second shell, in the same folder.

```bash
api() { curl -sS "127.0.0.1:8080$1" -H "Authorization: Bearer $token" "${@:2}"; }

# The organizer enters four results.
token=$(curl -sS 127.0.0.1:8080/login -d 'name=olga&password=a+long+password' | jq -r .token)
api /results --json '{"results": [
  {"bib": "101", "finished_at": "2027-04-11T12:00:00Z"},
  {"bib": "102", "finished_at": "2027-04-11T12:00:00Z"},
  {"bib": "203", "finished_at": "2027-04-11T12:00:01Z"},
  {"bib": "304", "finished_at": "2027-04-11T11:59:59Z"}]}' | jq -c .

# She adds a photo by a camera that's 90 seconds fast. One digit of the first bib can't be read.
photo=$(api '/photos?camera=north&taken_at=2027-04-11T12:01:30Z' \
  -H 'Content-Type: image/jpeg' --data-binary @src/samples/race.jpg | jq -r .id)
api /photos/$photo/tags -o /dev/null --json '{"tags": [
  {"reading": "1?1", "box": {"left": 10, "top": 10, "right": 40, "bottom": 60}},
  {"reading": "102", "box": {"left": 50, "top": 10, "right": 80, "bottom": 60}},
  {"reading": "203", "box": {"left": 90, "top": 10, "right": 120, "bottom": 60}},
  {"reading": "304", "box": {"left": 130, "top": 10, "right": 160, "bottom": 60}}]}'
api /cameras | jq -c '.cameras[0]'
api /photos/$photo | jq -c '.tags[0] | {reading, verdict, bibs}'

# She opts runner 304 out, and issues runner 101's claim code.
api /galleries/304/opt-out -X PUT
code=$(api /claim-codes --json '{"bibs": ["101"]}' | jq -r '.codes[0].code')

# Ann signs up, claims the gallery of 101, and makes a link that lasts a day.
token=$(curl -sS 127.0.0.1:8080/join -d 'name=ann&password=ann+runs+far' | jq -r .token)
api /galleries/101/claim --json "{\"code\": \"$code\"}"
link=$(api /galleries/101/links --json '{"lifetime_seconds": 86400}' | jq -r .token)

# A friend opens the link, and needs no account.
curl -sS 127.0.0.1:8080/shared/$link | jq -c '.photos[0] | {width, height}'
curl -sS 127.0.0.1:8080/shared/$link/photos/$photo/picture -o tmp/shared.jpg
```

It prints these four lines:

```text
{"finishers":4}
{"name":"north","runners":3,"offset_ms":90000}
{"reading":"1?1","verdict":"matched","bibs":["101"]}
{"width":128,"height":70}
```

The three clear bibs showed that the camera is 90 seconds fast, and so `1?1` could be matched to
runner 101. The photo is 200 pixels wide, but tmp/shared.jpg has only the 128 that leave out
runner 304. Press Ctrl-C in the first shell to stop the server.

## How it works

### How a tag is matched

A tag has a `reading` and a `box`. In a reading, `?` is one unreadable character, and `*` at either
end is any number of them, so `*` alone is someone whose bib can't be seen. A tag with neither is
*clear*. A box is `{left, top, right, bottom}` in pixels, and covers the whole person.

A camera's *offset* is how far ahead of the official clock it is. The service finds that by
comparing the camera's clear tags with the results, which takes at least three runners. A tag's
*candidates* are then the runners whose bibs fit its reading, and who finished within 10 seconds of
the photo's corrected time. That's the photo's *window*. Each tag has one of these verdicts:

| Verdict | What it means | Who gets the photo |
|-|-|-|
| `matched` | The tag has just one candidate. | That runner |
| `ambiguous` | It has several, which are in `bibs`. | Nobody |
| `unmatched` | It has none, or its only one disputes the photo. | Nobody |
| `uncalibrated` | The camera has no offset yet. | Nobody |
| `disputed` | The runner who had it says that they aren't in the photo. | Nobody |
| `assigned` | Staff have said who it is. | That runner |
| `rejected` | Staff have said that it's nobody's. | Nobody |

A photo with an `ambiguous`, `unmatched`, `uncalibrated` or `disputed` tag waits in `/review` for
staff to decide. Matches follow the data, so a corrected tag or result, or a new offset, can give a
photo or take it away. None of those overrides a decision, except that a tag is reopened if its
reading is changed.

### Galleries, links and opt-outs

Bibs and times are public, so a runner needs a one-time code from staff to claim their gallery. The
gallery has their photos in full. A link shows the whole gallery to anyone who has it, including
photos that are matched later, and gives each as a picture and as a square for posting.

A runner can opt out of sharing, or staff can do that for one who has no account. Links then *hide*
every box that is them, or may be them. A link's picture is the largest crop that has all of the
sharing runner's box and no part of a hidden one. If there's no such crop, the photo is withheld.
NOTES.md says just when a box may be someone, and where a square goes.

A runner who is missing photos can describe themselves, which opens a *search*. Staff are shown its
*leads*, which are the undecided tags that may be that runner, and *answer* with those that are.

## Running it

The server listens on `HOST` and `PORT` (127.0.0.1:8080), and saves everything in the folder `DATA`
(data). `ORGANIZER_NAME` and `ORGANIZER_PASSWORD` make the first account, which gives others their
roles.

The pictures are plain files in the folder `pictures` inside `DATA`. A backup of the store leaves
them out, so copy that folder too. A start removes only what an interrupted upload or removal left
there, so restoring an older store loses no picture. Those that it doesn't list stay until you
delete them. The first start on an older release's store works out its cameras' offsets afresh.

## Routes

The roles are `runner`, `crew`, `staff` and `organizer`, and each includes those before it. The
*owner* is the member who has claimed that bib's gallery.

| Who | Route | What it does |
|-|-|-|
| anyone | `POST /join`, `POST /login` `{name, password}` | Returns an `id` and a bearer `token` |
| anyone | `GET /shared/:token` | The photos that a link shows |
| anyone | `GET /shared/:token/photos/:id/picture` | One of them, cropped |
| anyone | `GET /shared/:token/photos/:id/square` | A square of it, with the runner in it |
| anyone | `GET /healthz` | Whether the server is up |
| member | `POST /logout`, `DELETE /me` | Signs out, or deletes the account |
| member | `POST /galleries/:bib/claim` `{code}` | Claims a gallery |
| member | `GET /galleries` | Their galleries |
| owner | `GET /galleries/:bib/photos` | Each has the `shared_crop` and the `shared_square` on offer, or null where there's none |
| owner | `GET /galleries/:bib/photos/:id/picture` | The original |
| owner | `POST /galleries/:bib/photos/:id/dispute` `{reason}` | Says "I'm not in this photo" |
| owner | `POST /galleries/:bib/links` `{lifetime_seconds}` | Makes a link, whose `token` is shown once |
| owner | `GET /galleries/:bib/links`, `DELETE /galleries/:bib/links/:id` | Lists and revokes them |
| owner, staff | `PUT /galleries/:bib/opt-out` | Opts out of sharing |
| owner | `DELETE /galleries/:bib/opt-out` | Opts back in |
| owner | `PUT /galleries/:bib/search` `{description}` | Asks staff to find missing photos |
| owner | `GET`, `DELETE /galleries/:bib/search` | Its `{status, description, note}`, or removes it |
| crew | `POST /photos?camera=…&taken_at=…` | Uploads a JPEG, with the time by its camera's clock |
| crew | `GET /photos`, `/photos/:id`, `/photos/:id/picture` | Photos, with each tag's `verdict`, and the bibs that they're `disputed_by` |
| crew | `POST /photos/:id/tags` `{tags: [{reading, box}]}` | Marks people |
| crew | `PUT`, `DELETE /photos/:id/tags/:tag_id` | Corrects a tag's `{reading, box}`, or removes it |
| crew | `GET /cameras` | Each camera's `offset_ms` |
| staff | `POST /results` `{results: [{bib, finished_at}]}` | Adds or corrects official times |
| staff | `DELETE /results/:bib`, `DELETE /photos/:id` | Removes a result or a photo |
| staff | `GET /review`, `GET /disputes` | Photos with a tag that needs a decision, or with one that's `disputed` |
| staff | `PUT /photos/:id/tags/:tag_id/decision` `{bib}` | Says who it is, or with null, nobody |
| staff | `GET /searches` | The open searches, oldest first, as `{id, bib, description}` |
| staff | `GET /searches/:bib/leads` | Tags that may be that runner, as `{photo, tag, reading, box, why, gap_ms, hidden}` |
| staff | `POST /searches/:bib/answer` `{search, tags: [{photo, tag}], note}` | Gives the runner those leads, and closes the search whose `id` is `search` |
| staff | `POST /claim-codes` `{bibs}` | Issues the codes to hand to runners |
| staff | `DELETE /galleries/:bib/claim` | Takes a gallery back |
| staff | `PUT /members/:id/role` `{role}` | Gives a member a role |

Lists of photos, cameras, searches and leads take `?limit=` (up to 200) and `?from=`. Pass a page's
`next` as `from` until it's null, even if a page is empty.

## Known limits

**A link can still show someone who opted out.**
- The service knows who is in a box only by its tag and the camera's offset. So they can be shown if
  they're untagged, misread or outside their box, if the offset is wrong, or if staff give their box
  to someone else.
- They can be shown if they were at the line long before or after their finish, and their tag also
  fits another finisher. The proof about opt-outs, below, has the exact times.
- One finisher can account for any number of boxes. If a photo has two `*` tags and only one
  finisher could be either, a link shows both, though one may be someone who opted out.
- Someone who wrongly owns a gallery can withdraw its opt-out. Taking the gallery back doesn't
  restore that, and nobody is told.

**A photo can go to the wrong runner.**
- A `*` can match a lone finisher, though it may be a spectator. So that runner's crop or square can
  be around the spectator, and have none of the runner.
- A partial bib is judged against the results so far. A later import can bring a tie, and removing a
  result settles one with no word from staff. So import the results before you hand out claim codes,
  and keep the time of anyone who crossed the line.
- A camera has one offset. If its clock is reset during the race, some of its photos can go to the
  wrong runners, so upload the later ones under a new camera name.

**A photo can go missing, and staff may not be told.**
- A matched photo can be withheld from links until staff decide its tag, and it's then in no queue.
- A dispute needn't be in a queue either, once its tag is removed. It's then only in the photo's
  `disputed_by`.
- A dispute belongs to the bib, so one by a wrong owner keeps the photo from the right one too.
- One dispute can take away a camera's offset, as by leaving it only two runners, and so empty other
  runners' galleries.
- Staff can't list opt-outs, and can only withdraw one by claiming its gallery. An opt-out counts
  even if its bib has no result, so one for a mistyped bib, or a runner who never started, goes on
  hiding every undecided `*` and each partial bib that fits.

## In more detail

### How a camera gets its offset

A clear tag's *lag* is its photo's time less its runner's finish. An offset *fits* a runner if it's
within 10 seconds of one of their lags. A runner counts once for each camera, however many photos
they're in. A disputed tag doesn't count, nor does one that staff gave to someone else or to nobody.
Where a median falls between two lags, it's the earlier.

1. The *rough* offset is the median of the runners' median lags, if most runners have no lag over 10
   seconds from that. Otherwise it's the same median, of just the lags from the first to the last of
   those that fit the most runners. If those two are over 20 seconds apart, there's no offset until
   the misread tags are corrected, or another runner breaks the tie.
2. Each runner votes for the median of their lags within 10 seconds of the rough offset, or else for
   their nearest.
3. The offset is the votes' median, if at least three runners, and most of them, vote within 10
   seconds of it. Otherwise there's none.

Misread tags can still get in the way. If the right tags' lags are spread over more than 10 seconds,
one can shift the offset from one of them to another. And one within 20 seconds of a right tag may
pass for right. If about half of a camera's runners have such a tag, or only misread ones, the
offset can move or go. So it can if a wrong offset fits more runners than the right one.

### When a photo has no square

A square's side is the photo's shorter side, rounded down to a multiple of 16 pixels, and its left
and top are multiples of 16 too. It's never shrunk, scaled or padded. So there's none if the photo
is under 16 pixels wide or high, or if one of these is true of each of the runner's boxes:

- The box is wider or taller than the square, or so nearly as large that no place on that grid holds
  it.
- It reaches into the last few pixels on the right or at the bottom, past the last multiple of 16.
- Every square that holds it would show part of a box that may be someone who opted out. That's
  always so for a photo that's withheld, and can be so for one that has a `shared_crop`.

Then `shared_square` is null, and the square's route gets 404.

### When the store is full

The store is in memory, whose limit is `STET_MEMORY` or else the machine's. Changes get 507 in this
order, so that there's room left to object. A restart can add 3% to what the same rows take.

| Memory used | What's refused from then on |
|-|-|
| 68% | New accounts, claims, links, codes, results, photos, tags and searches, and longer descriptions |
| 69% | Decisions and answers |
| 73% | A tag's correction, if it's to another clear bib or takes more bytes than what it replaces |
| 77% | A runner's sign-in or opt-out. Staff can go on opting runners out for a while |

A runner with no account can't join a full store, and so has to ask staff to opt them out. A runner
can still remove their search, or reword it to be no longer. Staff can always remove tags, photos
and results, and make any other correction. From 69%, those changes and the others that still work
ignore an `idempotency-key`, except for objections, so a repeat runs again.

At 128 MB, a full store took 23,000 to 51,000 corrections of `*` to a clear bib. After those and a
restart, the fewest opt-outs that there was room for was 49,000, and without them it was 331,000.
Sign-ins and disputes share that room. slow/reserve_limits.py measures it, and runs vary a good
deal.

Under 112 MB, a full store may have no room to check a password, and sign-ins then get 503. A store
that an older release filled is past all of these limits, so start it with a quarter more memory.

## What's proved, and what's only tested

What's *proved* holds for every input, as far as "Where the proofs stop" says, and `stet prove`
checks it. What's *only tested* has been tried on examples and on generated races, by `stet test
--scripts`. The numbers are those of the rules in NOTES.md.

**Private galleries (1)**
- *Proved:* Only its owner can use a gallery's list, pictures, disputes and links. Any other member
  gets the same 404, whatever is stored. It lists every photo that a tag gives the runner, and lists
  or sends no other. A member gets a gallery exactly when it's free and they send its code, which
  then stops working, unless the store is full and refuses the claim.
- *Only tested:* The list has the right `boxes`, and the code that staff are shown is the one that
  works.

**Matching (1, 2)**
- *Proved:* A reading fits a bib exactly when each character that was seen is in its place, and the
  bib has more only where there's a `*`. A tag that nobody has decided or disputed gives the photo
  to a runner exactly when they're the only finisher within 10 seconds whose bib fits. A decided tag
  gives it only to the runner whom staff chose. Neither gives it to a runner who disputes the photo.
- *Only tested:* Results, new tags, and a photo's camera and time are stored as they were sent.

**Opt-outs (3)**
- *Proved:* An opt-out by the owner or staff is recorded, and only the owner withdraws it. A link's
  crop or square holds one of the sharing runner's boxes, and no part of a box that may be someone
  who opted out. A photo is withheld only if it has no such crop.
- *Proved:* If you've opted out, a link shows a box whose reading fits your bib in only two cases:
  - Staff said that it's another runner.
  - You finished over 60 seconds from the photo, and the reading also fits someone who finished
    within 10 seconds, has no other box in it and doesn't dispute it. If none of the bib was read,
    as in `*` or `???`, your 60 seconds are only 10.
- *Proved:* Every box that was hidden before a dispute is hidden after it, at the same offsets.
- *Only tested:* The crop is the largest one around the runner's box.

**Links show what's true now (4)**
- *Proved:* A link answers from the data as it's saved during that request, and lists every photo
  that may then be shared. Once a tag is corrected, each existing link shows, crops or drops the
  photo by the new reading and box.
- *Only tested:* Each reply tells browsers not to keep a copy.

**Links end (5)**
- *Proved:* A link works only if it hasn't expired or been revoked, and was made by the gallery's
  present owner. Any other token gets the same 404. A new link lasts as long as was asked. Taking a
  gallery back removes all of its links.
- *Only tested:* A good link does get its reply, and deleting an account ends its links at once.

**Clocks (6)**
- *Proved:* After every change, each camera's offset is worked out from all of its clear tags and
  the results. It's within 10 seconds of a tag of at least three runners, and of most that it has
  seen.
- *Proved:* A misread tag doesn't cancel a right one. Say that most runners, and at least three,
  have right tags whose lags are all within 10 seconds of each other. Then the camera has an offset
  in that range, however many misread tags there are and whoever they read as, so long as each is
  over 10 seconds outside it and fits fewer runners.
- *Proved:* If most runners have all of their lags in some range, so does any offset that the camera
  gets. It gets one if they're at least three, and the range is at most 10 seconds.
- *Only tested:* The offset is at just the place in that range that's described above, a tie gives
  none, and an older release's store gets the right offsets.

**Disputes (7)**
- *Proved:* A dispute stops each tag that gave the runner that photo, and changes no other. While it
  stands, their gallery and links neither list nor send the photo, and a tag that would have matched
  them is unmatched. It ends when staff decide that one of the photo's tags is that runner. No other
  change ends it, unless the photo is removed or is left with a tag that staff gave them. All of
  that goes for disputes from older releases too.
- *Proved:* The bibs that are found for `disputed_by` are exactly those whose disputes stand, in
  order.
- *Only tested:* Each view of a photo includes them.

**A full store (8)**
- *Proved:* Opting out, disputing, revoking a link and removing a search each ask for the room
  that a full store keeps in reserve.
- *Only tested:* They then work, as do sign-ins, also after a restart. No other route adds to a
  store that's down to its reserve.
- *Not promised:* The room may not outlast more objections than are measured above. Objecting on a
  full disk isn't tested.

**Asking for a search (9)**
- *Proved:* Opening, rewording or removing a search changes nothing else. While the store has room,
  a search is accepted exactly when the gallery's owner asks and the bib has a result. What they
  read back comes from their own search alone.
- *Only tested:* The reply's three fields are right. Nothing checks what staff write in a note.

**Leads and answers (10)**
- *Proved:* The leads that are found for a runner are exactly those that NOTES.md describes, and
  `hidden` goes by the same rule as links. An answer is accepted only if the search that it names is
  open and each of its tags is still a lead. It gives the runner all of those tags, changes no
  other, and closes the search with its note. A refused answer changes nothing.
- *Proved:* An answer never edits a tag that's matched or decided, or is in a photo that the runner
  disputes, and it ends nobody's dispute. Like a decision, it can still move a camera's offset, and
  so change other matches.
- *Only tested:* Staff are shown each lead that was found, with its reason and gap. Searches and
  leads come in the right order and pages. Two tags of one photo are refused.

**Private searches (11)**
- *Proved:* Only the gallery's owner can word, read back or remove its search. Any other member gets
  the same 404, whatever is stored. The search is removed when the gallery is taken back, and has no
  leads or answers once the owner's account is deleted.
- *Proved:* A note is saved only on the open search whose id its answer gives. Rewording keeps the
  id.
- *Only tested:* Any other search gets a new id. `/searches` lists the right ids, and drops a
  deleted account's search at once.

**Squares (12, 13)**
- *Proved:* A square has equal sides of the size above, lies on the grid inside the photo, and holds
  all of one of the runner's boxes. It's around the first box that has a square, by tag id, in the
  allowed place that's nearest that box's center. A tie goes left or up. There's none only if no box
  has one. While the data stays the same, a link cuts the very rectangle that the gallery lists.
- *Only tested:* Tags' ids are in the order that they were added.

**Only tested, for all of these rules**
- Runners can't use the crew's or staff's routes, which show every original and every search.
- No other route tells of a claim, a dispute, a search or who is in a photo.
- A tag that needs a decision is in the review queue.
- The pictures themselves are right. The proofs cover which file and which rectangle is asked for.
  They don't cover reading that file or its size, nor that the JPEG which is sent has just those
  pixels, in the original's colors, and no metadata but what a viewer needs for those colors.
- Codes and tokens are random, and are hashed with SHA-256.

**Where the proofs stop**
- They're about tags and boxes, and not about who is really in a picture. See the known limits.
- They take the libraries' word for what the store's tables do, who is signed in, and how a reply is
  written. A request could still fail with a 500.
- For most routes they cover what's read or changed in the store, and the few lines around that are
  only tested. For a gallery's and a link's lists and pictures, they cover the whole route.
- The proof of the offsets supposes that each change lists all of the runners that it affects.
  That's checked on every change. The check is proved to be enough when rows are put or removed one
  by one, but it isn't proved that each route edits only in that way. Nothing checks the offsets of
  a store that was edited by other means.
- A new route has to keep the offsets right and pass the proved rules in `State.rules`, and it can't
  call the two functions that send pictures. Anything else that it shows needs claims of its own.

**Checked at run time,** on every change, is the rest of `State.rules`, in src/state_rules.stet:
what each role may edit, that a tag is inside its photo, and the quotas.

**The tests** compare the server's cameras, galleries, links, pictures, squares, searches and leads
with a plain model over generated race days. They try each route as the wrong person, have staff
answer at the same time, play scenes with and without something private to see whether outsiders can
tell, remove a picture during its download, and inject crashes and disk faults into uploads and
removals. They restore older stores to see that no picture is lost. test/big_race.py runs 50,000
runners, a 32 MB picture and an answer of 200 tags through the built program, and test/full_store.py
and test/room_to_object.py fill its memory.

## Changing it

AGENTS.md is a guide to the code, and NOTES.md has the rules that a change has to keep. The tests of
the whole server are in src/scenes, with a file for each subject. Before you commit, run
`stet prove --thorough` and `stet test --thorough --scripts`.
