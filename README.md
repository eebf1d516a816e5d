# Finish Line Photo Claims

An HTTP service that gives a marathon's runners their finish line photos. The crew upload pictures
and tag the bibs that they can read. The service works out each camera's clock offset from the clear
tags and the official results, and matches every tag by its bib and time. Runners claim a private
gallery, dispute wrong matches and make expiring links for friends. Anyone who opts out is cropped
from those links, or the picture is withheld. NOTES.md has the open questions and the smaller rules.

## Running it

    stet build -o tmp/photos
    ORGANIZER_NAME=olga ORGANIZER_PASSWORD='a long password' tmp/photos

It listens on `HOST` and `PORT` (127.0.0.1:8080), and saves everything in the folder `DATA` (data).
The pictures are plain files in its `pictures` folder. A backup of the store leaves them out, so copy
that folder too.

In another shell, this calibrates a camera that's 90 seconds fast, and shares a photo:

    api() { curl -sS "127.0.0.1:8080$1" -H "Authorization: Bearer $token" "${@:2}"; }
    token=$(curl -s 127.0.0.1:8080/login -d 'name=olga&password=a+long+password' | jq -r .token)
    api /results --json '{"results": [
      {"bib": "101", "finished_at": "2027-04-11T12:00:00Z"},
      {"bib": "102", "finished_at": "2027-04-11T12:00:00Z"},
      {"bib": "203", "finished_at": "2027-04-11T12:00:01Z"},
      {"bib": "304", "finished_at": "2027-04-11T11:59:59Z"}]}'
    photo=$(api '/photos?camera=north&taken_at=2027-04-11T12:01:30Z' \
      -H 'Content-Type: image/jpeg' --data-binary @src/samples/race.jpg | jq -r .id)
    api /photos/$photo/tags --json '{"tags": [
      {"reading": "1?1", "box": {"left": 10, "top": 10, "right": 40, "bottom": 60}},
      {"reading": "102", "box": {"left": 50, "top": 10, "right": 80, "bottom": 60}},
      {"reading": "203", "box": {"left": 90, "top": 10, "right": 120, "bottom": 60}},
      {"reading": "304", "box": {"left": 130, "top": 10, "right": 160, "bottom": 60}}]}'
    api /galleries/304/opt-out -X PUT
    code=$(api /claim-codes --json '{"bibs": ["101"]}' | jq -r '.codes[0].code')

    token=$(curl -s 127.0.0.1:8080/join -d 'name=ann&password=ann+runs+far' | jq -r .token)
    api /galleries/101/claim -d "{\"code\": \"$code\"}" -H 'Content-Type: application/json'
    link=$(api /galleries/101/links --json '{"lifetime_seconds": 86400}' | jq -r .token)
    curl -s 127.0.0.1:8080/shared/$link     # one photo, 128 pixels wide, without runner 304
    curl -s 127.0.0.1:8080/shared/$link/photos/$photo/picture -o tmp/shared.jpg

## Routes

The roles are `runner`, `crew`, `staff` and `organizer`, and each includes those before it. The
*owner* is the member who has claimed that bib's gallery.

| Who | Route | What it does |
|-|-|-|
| anyone | `POST /join`, `POST /login` `{name, password}` | Returns an `id` and a bearer `token` |
| anyone | `GET /shared/:token` | The photos that a link shows |
| anyone | `GET /shared/:token/photos/:id/picture` | One of them, cropped |
| anyone | `GET /healthz` | Whether the server is up |
| member | `POST /logout`, `DELETE /me` | |
| member | `POST /galleries/:bib/claim` `{code}` | Claims a gallery |
| member | `GET /galleries` | Their galleries |
| owner | `GET /galleries/:bib/photos` | Each has the `shared_crop` on offer, or null if it's withheld |
| owner | `GET /galleries/:bib/photos/:id/picture` | The original |
| owner | `POST /galleries/:bib/photos/:id/dispute` `{reason}` | Says "this isn't me" |
| owner | `POST /galleries/:bib/links` `{lifetime_seconds}` | Makes a link, whose `token` is shown once |
| owner | `GET /galleries/:bib/links`, `DELETE /galleries/:bib/links/:id` | Lists and revokes them |
| owner, staff | `PUT /galleries/:bib/opt-out` | Opts out of sharing |
| owner | `DELETE /galleries/:bib/opt-out` | Opts back in |
| crew | `POST /photos?camera=…&taken_at=…` | Uploads a JPEG, with the time by its camera's clock |
| crew | `GET /photos`, `/photos/:id`, `/photos/:id/picture` | Photos, with each tag's `verdict` |
| crew | `POST /photos/:id/tags` `{tags: [{reading, box}]}` | Marks people |
| crew | `PUT`, `DELETE /photos/:id/tags/:tag_id` | Corrects a tag's `{reading, box}`, or removes it |
| crew | `GET /cameras` | Each camera's `offset_ms` |
| staff | `POST /results` `{results: [{bib, finished_at}]}` | Adds or corrects official times |
| staff | `DELETE /results/:bib`, `DELETE /photos/:id` | |
| staff | `GET /review`, `GET /disputes` | Photos with a tag that needs a decision |
| staff | `PUT /photos/:id/tags/:tag_id/decision` `{bib}` | Says who it is, or with null, nobody |
| staff | `POST /claim-codes` `{bibs}` | Issues the codes to hand to runners |
| staff | `DELETE /galleries/:bib/claim` | Takes a gallery back |
| staff | `PUT /members/:id/role` `{role}` | |

In a reading, `?` is one unreadable character, and `*` at either end is any number of them. A box is
`{left, top, right, bottom}` in pixels, and covers the whole person. Lists of photos and cameras take
`?limit=` (up to 200) and `?from=`. Pass a page's `next` as `from` until it's null, even if a page is
empty.

## What makes sure of the rules

| Rule in NOTES.md | Proved | Only tested |
|-|-|-|
| 1. Private galleries | The check for a gallery's owner passes that member and nobody else. Claiming takes a free gallery, and uses up its code. | That every route makes the check, and that the code has to be the right one. |
| 1, 2. Matching | A tag gives a runner the photo exactly when staff chose them, or when nobody has disputed or decided it and they're the only finisher within 10 seconds whose bib fits. | Which bibs a reading fits, and finding the photos to list in a gallery. |
| 3. Opt-outs | The crop that's chosen for sharing overlaps no box that may be someone who opted out, and contains a box of the runner who shares it. Only a gallery's owner withdraws its opt-out. | That the file holds just that crop, that it's the largest one, and that no more is hidden than has to be. |
| 4. Links are current | | A link stores no photos or crops, so each visit works them out again. |
| 5. Links end | The check for a link passes only one that's still stored, hasn't expired, and was made by the gallery's present owner. | That both of a link's routes make the check, that a good link works, and that revoking it or deleting the account ends it. |
| 6. Clocks | If most runners' evidence for a camera lies in some range, so does any offset that's estimated from it. There is an estimate if most, and at least three, agree within 10 seconds. | Gathering that evidence from the tags, and keeping the stored offset up to date. |

The proofs of matching and opt-outs start from the camera's stored offset and from which bibs a
reading fits, and both of those are only tested. All of them take the store's word for what its
tables do.

The rest of `State.rules` in src/state.stet is checked at run time, on every change: what each role
may edit, that a tag is inside its photo, and the quotas. The tests compare the server with a plain
model over generated race days, try each route as the wrong person, and inject crashes and disk faults
into uploads. test/big_race.py runs 50,000 runners and a 32 MB picture through the built program.
