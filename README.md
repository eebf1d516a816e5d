# Finish Line Photo Claims

An HTTP service that gives a marathon's runners their finish line photos. The crew upload pictures
and tag the bibs that they can read. The service works out each camera's clock offset from the clear
tags and the official results, and matches every tag by its bib and time. Runners claim a private
gallery, dispute wrong matches and make expiring links for friends. Anyone who opts out is cropped
from those links, or the picture is withheld. A link also gives a square with the runner in it, for
posting. A runner who is missing photos can describe themselves, and staff are shown which undecided
tags to look at. NOTES.md has the open questions and the smaller rules.

## Running it

    stet build -o tmp/photos
    ORGANIZER_NAME=olga ORGANIZER_PASSWORD='a long password' tmp/photos

It listens on `HOST` and `PORT` (127.0.0.1:8080), and saves everything in the folder `DATA` (data).
The pictures are plain files in its `pictures` folder. A backup of the store leaves them out, so copy
that folder too. A start removes only what an interrupted upload or removal left there, so restoring
an older store loses no picture. Those that it doesn't list stay until you delete them. The first
start on an older release's store works out its cameras' offsets afresh.

In another shell, this calibrates a camera that's 90 seconds fast, and shares a photo:

    api() { curl -sS "127.0.0.1:8080$1" -H "Authorization: Bearer $token" "${@:2}"; }
    token=$(curl -s 127.0.0.1:8080/login -d 'name=olga&password=a+long+password' | jq -r .token)
    api /results --json '{"results": [
      {"bib": "101", "finished_at": "2027-04-11T12:00:00Z"},
      {"bib": "102", "finished_at": "2027-04-11T12:00:00Z"},
      {"bib": "203", "finished_at": "2027-04-11T12:00:01Z"},
      {"bib": "304", "finished_at": "2027-04-11T11:59:59Z"}]}'
    photo=$(api '/photos?camera=north&taken_at=2027-04-11T12:01:30Z' \
      -H 'Content-Type: image/jpeg' --data-binary @src/samples/race.jpg | jq -r .id)
    api /photos/$photo/tags --json '{"tags": [
      {"reading": "1?1", "box": {"left": 10, "top": 10, "right": 40, "bottom": 60}},
      {"reading": "102", "box": {"left": 50, "top": 10, "right": 80, "bottom": 60}},
      {"reading": "203", "box": {"left": 90, "top": 10, "right": 120, "bottom": 60}},
      {"reading": "304", "box": {"left": 130, "top": 10, "right": 160, "bottom": 60}}]}'
    api /galleries/304/opt-out -X PUT
    code=$(api /claim-codes --json '{"bibs": ["101"]}' | jq -r '.codes[0].code')

    token=$(curl -s 127.0.0.1:8080/join -d 'name=ann&password=ann+runs+far' | jq -r .token)
    api /galleries/101/claim -d "{\"code\": \"$code\"}" -H 'Content-Type: application/json'
    link=$(api /galleries/101/links --json '{"lifetime_seconds": 86400}' | jq -r .token)
    curl -s 127.0.0.1:8080/shared/$link     # one photo, 128 pixels wide, without runner 304
    curl -s 127.0.0.1:8080/shared/$link/photos/$photo/picture -o tmp/shared.jpg

## Routes

The roles are `runner`, `crew`, `staff` and `organizer`, and each includes those before it. The
*owner* is the member who has claimed that bib's gallery.

| Who | Route | What it does |
|-|-|-|
| anyone | `POST /join`, `POST /login` `{name, password}` | Returns an `id` and a bearer `token` |
| anyone | `GET /shared/:token` | The photos that a link shows |
| anyone | `GET /shared/:token/photos/:id/picture` | One of them, cropped |
| anyone | `GET /shared/:token/photos/:id/square` | A square of it, with the runner in it |
| anyone | `GET /healthz` | Whether the server is up |
| member | `POST /logout`, `DELETE /me` | |
| member | `POST /galleries/:bib/claim` `{code}` | Claims a gallery |
| member | `GET /galleries` | Their galleries |
| owner | `GET /galleries/:bib/photos` | Each has the `shared_crop` and the `shared_square` on offer, or null where there's none |
| owner | `GET /galleries/:bib/photos/:id/picture` | The original |
| owner | `POST /galleries/:bib/photos/:id/dispute` `{reason}` | Says "I'm not in this photo" |
| owner | `POST /galleries/:bib/links` `{lifetime_seconds}` | Makes a link, whose `token` is shown once |
| owner | `GET /galleries/:bib/links`, `DELETE /galleries/:bib/links/:id` | Lists and revokes them |
| owner, staff | `PUT /galleries/:bib/opt-out` | Opts out of sharing |
| owner | `DELETE /galleries/:bib/opt-out` | Opts back in |
| owner | `PUT /galleries/:bib/search` `{description}` | Asks staff to find missing photos |
| owner | `GET`, `DELETE /galleries/:bib/search` | Its `{status, description, note}`, or removes it |
| crew | `POST /photos?camera=…&taken_at=…` | Uploads a JPEG, with the time by its camera's clock |
| crew | `GET /photos`, `/photos/:id`, `/photos/:id/picture` | Photos, with each tag's `verdict`, and the bibs that they're `disputed_by` |
| crew | `POST /photos/:id/tags` `{tags: [{reading, box}]}` | Marks people |
| crew | `PUT`, `DELETE /photos/:id/tags/:tag_id` | Corrects a tag's `{reading, box}`, or removes it |
| crew | `GET /cameras` | Each camera's `offset_ms` |
| staff | `POST /results` `{results: [{bib, finished_at}]}` | Adds or corrects official times |
| staff | `DELETE /results/:bib`, `DELETE /photos/:id` | |
| staff | `GET /review`, `GET /disputes` | Photos with a tag that needs a decision |
| staff | `PUT /photos/:id/tags/:tag_id/decision` `{bib}` | Says who it is, or with null, nobody |
| staff | `GET /searches` | The open searches, oldest first, as `{id, bib, description}` |
| staff | `GET /searches/:bib/leads` | Tags that may be that runner, as `{photo, tag, reading, box, why, gap_ms, hidden}` |
| staff | `POST /searches/:bib/answer` `{search, tags: [{photo, tag}], note}` | Gives the runner those leads, and closes the search whose `id` is `search` |
| staff | `POST /claim-codes` `{bibs}` | Issues the codes to hand to runners |
| staff | `DELETE /galleries/:bib/claim` | Takes a gallery back |
| staff | `PUT /members/:id/role` `{role}` | |

In a reading, `?` is one unreadable character, and `*` at either end is any number of them. A box is
`{left, top, right, bottom}` in pixels, and covers the whole person. Lists of photos, cameras,
searches and leads take `?limit=` (up to 200) and `?from=`. Pass a page's `next` as `from` until it's
null, even if a page is empty.

### When the tags can't settle a camera's offset

A clear tag's *lag* is its photo's time less its runner's finish. An offset fits a runner if it's
within 10 seconds of one of their lags, and the camera takes one that fits most of its runners.

- Where a camera's tags disagree, and two lags over 20 seconds apart tie for fitting the most runners,
  it has no offset. Its tags wait in the review queue until the misread ones are corrected, or another
  runner breaks the tie. Between nearer lags it goes by the median, which is the earlier of two.
- If the right tags' lags are spread over more than 10 seconds, a misread tag can shift the offset
  from one of them to another.
- A misread tag within 20 seconds of a right one may pass for right. If about half of a camera's
  runners have such a tag, or only misread ones, the offset can move or go. So it can if a wrong offset
  fits more runners than the right one.

### When a photo has no square

A square's side is the photo's shorter side, rounded down to a multiple of 16 pixels, and its left
and top are multiples of 16 too. It's never shrunk, scaled or padded. So there's none if the photo is
under 16 pixels wide or high, or if one of these is true of each of the runner's boxes:

- The box is wider or taller than the square, or so nearly as large that no place on that grid holds it.
- It reaches into the last few pixels on the right or at the bottom, past the last multiple of 16.
- Every square that holds it would show part of a box that may be someone who opted out. That's always
  so for a photo that's withheld, and can be so for one that has a `shared_crop`.

Then `shared_square` is null, and the square's route gets 404.

### When the store is full

The store is in memory, whose limit is `STET_MEMORY` or else the machine's. Changes get 507 in this
order, so that there's room left to object. A restart can add 3% to what the same rows take.

| Memory used | What's refused from then on |
|-|-|
| 68% | New accounts, claims, links, codes, results, photos, tags and searches, and longer descriptions |
| 69% | Decisions and answers |
| 73% | A tag's correction, if it's to another clear bib or takes more bytes than what it replaces |
| 77% | A runner's sign-in or opt-out. Staff can go on opting runners out for a while |

Staff can always remove tags, photos and results, and make any other correction. From 69%, those
changes and the others that still work ignore an `idempotency-key`, except for objections, so a repeat
runs again.

At 128 MB, a full store took 23,000 to 51,000 corrections of `*` to a clear bib. After those and a
restart, the fewest opt-outs that there was room for was 49,000, and without them it was 331,000.
Sign-ins and disputes share that room. slow/reserve_limits.py measures it, and runs vary a good deal.

Under 112 MB, a full store may have no room to check a password, and sign-ins then get 503. A store
that an older release filled is past all of these limits, so start it with a quarter more memory.

## What makes sure of the rules

The numbers are those of the rules in NOTES.md.

**Private galleries (1)**
- *Proved:* Only its owner can use a gallery's list, pictures, disputes and links. Any other member
  gets the same 404, whatever is stored. It lists every photo that a tag gives the runner, and lists
  or sends no other. A member gets a gallery exactly when it's free and they send its code, which
  then stops working, unless the store is full and refuses the claim.
- *Only tested:* The `boxes` in the list. That the code which staff are shown is the one that works.

**Matching (1, 2)**
- *Proved:* A reading fits a bib exactly when each character that was seen is in its place, and the
  bib has more only where there's a `*`. A tag that nobody has decided or disputed gives the photo
  to a runner exactly when they're the only finisher within 10 seconds whose bib fits. A decided tag
  gives it only to the runner whom staff chose. Neither gives it to a runner who disputes the photo.
- *Only tested:* That results, new tags, and a photo's camera and time are stored as they were sent.

**Opt-outs (3)**
- *Proved:* An opt-out by the owner or staff is recorded, and only the owner withdraws it. A link's
  crop or square holds one of the sharing runner's boxes, and no part of a box that may be someone
  who opted out. A photo is withheld only if it has no such crop.
- *Proved:* If you've opted out, a link shows a box whose reading fits your bib in only two cases:
  - Staff said that it's another runner.
  - You finished over 60 seconds from the photo, and the reading also fits someone who finished
    within 10 seconds, has no other box in it and doesn't dispute it. If none of the bib was read,
    as in `*` or `???`, your 60 seconds are only 10.
- *Proved:* Every box that was hidden before a dispute is hidden after it, at the same offsets.
- *Only tested:* That the crop is the largest one around the runner's box.

**Links show what's true now (4)**
- *Proved:* A link answers from the data as it's saved during that request, and lists every photo
  that may then be shared. Once a tag is corrected, each existing link shows, crops or drops the
  photo by the new reading and box.
- *Only tested:* That each reply tells browsers not to keep a copy.

**Links end (5)**
- *Proved:* A link works only if it hasn't expired or been revoked, and was made by the gallery's
  present owner. Any other token gets the same 404. A new link lasts as long as was asked. Taking a
  gallery back removes all of its links.
- *Only tested:* That a good link does get its reply, and that deleting an account ends its links at
  once.

**Clocks (6)**
- *Proved:* After every change, each camera's offset is worked out from all of its clear tags and the
  results. It's within 10 seconds of a tag of at least three runners, and of most that it has seen.
- *Proved:* A misread tag doesn't cancel a right one. Say that most runners, and at least three, have
  right tags whose lags are all within 10 seconds of each other. Then the camera has an offset in
  that range, however many misread tags there are and whoever they read as, so long as each is over
  10 seconds outside it and fits fewer runners.
- *Proved:* If most runners have all of their lags in some range, so does any offset that the camera
  gets. It gets one if they're at least three, and the range is at most 10 seconds.
- *Only tested:* Just where in the range the offset is, that a tie gives none, and that an older
  release's store gets the right offsets.

**Disputes (7)**
- *Proved:* A dispute stops each tag that gave the runner that photo, and changes no other. While it
  stands, their gallery and links neither list nor send the photo, and a tag that would have matched
  them is unmatched. It ends when staff decide that one of the photo's tags is that runner. No other
  change ends it, unless the photo is removed or is left with a tag that staff gave them. All of that
  goes for disputes from older releases too.
- *Proved:* The bibs that are found for `disputed_by` are exactly those whose disputes stand, in order.
- *Only tested:* That each view of a photo includes them.

**A full store (8)**
- *Proved:* Only that opting out, disputing, revoking a link and removing a search each ask for the
  room that a full store keeps in reserve.
- *Only tested:* That they then work, as do sign-ins, also after a restart. That no other route adds to
  a store that's down to its reserve.
- *Not promised:* That the room outlasts more objections than are measured above. A full disk isn't
  tested.

**Asking for a search (9)**
- *Proved:* Opening, rewording or removing a search changes nothing else. While the store has room,
  a search is accepted exactly when the gallery's owner asks and the bib has a result. What they read
  back comes from their own search alone.
- *Only tested:* That the reply's three fields are right. Nothing checks what staff write in a note.

**Leads and answers (10)**
- *Proved:* The leads that are found for a runner are exactly those that NOTES.md describes, and
  `hidden` goes by the same rule as links. An answer is accepted only if the search that it names is
  open and each of its tags is still a lead. It gives the runner all of those tags, changes no other,
  and closes the search with its note. A refused answer changes nothing.
- *Proved:* An answer never edits a tag that's matched or decided, or is in a photo that the runner
  disputes, and it ends nobody's dispute. Like a decision, it can still move a camera's offset, and
  so change other matches.
- *Only tested:* That staff are shown each lead that was found, with its reason and gap. The order
  and the pages of searches and leads. That two tags of one photo are refused.

**Private searches (11)**
- *Proved:* Only the gallery's owner can word, read back or remove its search. Any other member gets
  the same 404, whatever is stored. The search is removed when the gallery is taken back, and has no
  leads or answers once the owner's account is deleted.
- *Proved:* A note is saved only on the open search whose id its answer gives. Rewording keeps the id.
- *Only tested:* That any other search gets a new id, and that `/searches` lists the right ids and
  drops a deleted account's search at once.

**Squares (12, 13)**
- *Proved:* A square has equal sides of the size above, lies on the grid inside the photo, and holds
  all of one of the runner's boxes. It's around the first box that has a square, by tag id, in the
  allowed place that's nearest that box's center. A tie goes left or up. There's none only if no box
  has one. While the data stays the same, a link cuts the very rectangle that the gallery lists.
- *Only tested:* That tags' ids are in the order that they were added.

**Only tested, for all of these rules**
- That runners can't use the crew's or staff's routes, which show every original and every search.
- That no other route tells of a claim, a dispute, a search or who is in a photo.
- That a tag which needs a decision is in the review queue.
- The pictures themselves. The proofs cover which file and which rectangle is asked for. They don't
  cover reading that file or its size, nor that the JPEG which is sent has just those pixels, in the
  original's colors, and no metadata but what a viewer needs for those colors.
- That codes and tokens are random, and are hashed with SHA-256.

**Where the proofs stop**
- They know who is in a box only by its tag and the camera's offset. Someone who opted out can still
  be shown if they're untagged, misread or outside their box, or if the offset is wrong.
- They take the libraries' word for what the store's tables do, who is signed in, and how a reply is
  written. A request could still fail with a 500.
- For most routes they cover what's read or changed in the store, and the few lines around that are
  only tested. For a gallery's and a link's lists and pictures, they cover the whole route.
- The proof of the offsets supposes that each change lists all of the runners that it affects. That's
  checked on every change. The check is proved to be enough when rows are put or removed one by one,
  but it isn't proved that each route edits only in that way. Nothing checks the offsets of a store
  that was edited by other means.
- A new route has to keep the offsets right and pass the proved rules in `State.rules`, and it can't
  call the two functions that send pictures. Anything else that it shows needs claims of its own.

**Checked at run time,** on every change, is the rest of `State.rules` in src/state.stet: what each
role may edit, that a tag is inside its photo, and the quotas.

**The tests** compare the server's cameras, galleries, links, pictures, squares, searches and leads
with a plain model over generated race days. They try each route as the wrong person, have staff
answer at the same time, play scenes with and without something private to see whether outsiders can
tell, remove a picture during its download, and inject crashes and disk faults into uploads and
removals. They restore older stores to see that no picture is lost. test/big_race.py runs 50,000
runners, a 32 MB picture and an answer of 200 tags through the built program, and test/full_store.py
and test/room_to_object.py fill its memory.
