# Finish Line Photo Claims

An HTTP service that gives a marathon's runners their finish line photos. The crew upload pictures
and tag the bibs that they can read. The service works out each camera's clock offset from the clear
tags and the official results, and matches every tag by its bib and time. Runners claim a private
gallery, dispute wrong matches and make expiring links for friends. Anyone who opts out is cropped
from those links, or the picture is withheld. A link also gives a square with the runner in it, for
posting. A runner who is missing photos can describe themselves, and staff are shown which undecided
tags to look at. NOTES.md has the open questions and the smaller rules.

## Running it

    stet build -o tmp/photos
    ORGANIZER_NAME=olga ORGANIZER_PASSWORD='a long password' tmp/photos

It listens on `HOST` and `PORT` (127.0.0.1:8080), and saves everything in the folder `DATA` (data).
The pictures are plain files in its `pictures` folder. A backup of the store leaves them out, so copy
that folder too. A start removes only what an interrupted upload or removal left there, so restoring
an older store loses no picture. Those that it doesn't list stay until you delete them.

In another shell, this calibrates a camera that's 90 seconds fast, and shares a photo:

    api() { curl -sS "127.0.0.1:8080$1" -H "Authorization: Bearer $token" "${@:2}"; }
    token=$(curl -s 127.0.0.1:8080/login -d 'name=olga&password=a+long+password' | jq -r .token)
    api /results --json '{"results": [
      {"bib": "101", "finished_at": "2027-04-11T12:00:00Z"},
      {"bib": "102", "finished_at": "2027-04-11T12:00:00Z"},
      {"bib": "203", "finished_at": "2027-04-11T12:00:01Z"},
      {"bib": "304", "finished_at": "2027-04-11T11:59:59Z"}]}'
    photo=$(api '/photos?camera=north&taken_at=2027-04-11T12:01:30Z' \
      -H 'Content-Type: image/jpeg' --data-binary @src/samples/race.jpg | jq -r .id)
    api /photos/$photo/tags --json '{"tags": [
      {"reading": "1?1", "box": {"left": 10, "top": 10, "right": 40, "bottom": 60}},
      {"reading": "102", "box": {"left": 50, "top": 10, "right": 80, "bottom": 60}},
      {"reading": "203", "box": {"left": 90, "top": 10, "right": 120, "bottom": 60}},
      {"reading": "304", "box": {"left": 130, "top": 10, "right": 160, "bottom": 60}}]}'
    api /galleries/304/opt-out -X PUT
    code=$(api /claim-codes --json '{"bibs": ["101"]}' | jq -r '.codes[0].code')

    token=$(curl -s 127.0.0.1:8080/join -d 'name=ann&password=ann+runs+far' | jq -r .token)
    api /galleries/101/claim -d "{\"code\": \"$code\"}" -H 'Content-Type: application/json'
    link=$(api /galleries/101/links --json '{"lifetime_seconds": 86400}' | jq -r .token)
    curl -s 127.0.0.1:8080/shared/$link     # one photo, 128 pixels wide, without runner 304
    curl -s 127.0.0.1:8080/shared/$link/photos/$photo/picture -o tmp/shared.jpg

## Routes

The roles are `runner`, `crew`, `staff` and `organizer`, and each includes those before it. The
*owner* is the member who has claimed that bib's gallery.

| Who | Route | What it does |
|-|-|-|
| anyone | `POST /join`, `POST /login` `{name, password}` | Returns an `id` and a bearer `token` |
| anyone | `GET /shared/:token` | The photos that a link shows |
| anyone | `GET /shared/:token/photos/:id/picture` | One of them, cropped |
| anyone | `GET /shared/:token/photos/:id/square` | A square of it, with the runner in it |
| anyone | `GET /healthz` | Whether the server is up |
| member | `POST /logout`, `DELETE /me` | |
| member | `POST /galleries/:bib/claim` `{code}` | Claims a gallery |
| member | `GET /galleries` | Their galleries |
| owner | `GET /galleries/:bib/photos` | Each has the `shared_crop` and the `shared_square` on offer, or null where there's none |
| owner | `GET /galleries/:bib/photos/:id/picture` | The original |
| owner | `POST /galleries/:bib/photos/:id/dispute` `{reason}` | Says "I'm not in this photo" |
| owner | `POST /galleries/:bib/links` `{lifetime_seconds}` | Makes a link, whose `token` is shown once |
| owner | `GET /galleries/:bib/links`, `DELETE /galleries/:bib/links/:id` | Lists and revokes them |
| owner, staff | `PUT /galleries/:bib/opt-out` | Opts out of sharing |
| owner | `DELETE /galleries/:bib/opt-out` | Opts back in |
| owner | `PUT /galleries/:bib/search` `{description}` | Asks staff to find missing photos |
| owner | `GET`, `DELETE /galleries/:bib/search` | Its `{status, description, note}`, or removes it |
| crew | `POST /photos?camera=…&taken_at=…` | Uploads a JPEG, with the time by its camera's clock |
| crew | `GET /photos`, `/photos/:id`, `/photos/:id/picture` | Photos, with each tag's `verdict`, and the bibs that they're `disputed_by` |
| crew | `POST /photos/:id/tags` `{tags: [{reading, box}]}` | Marks people |
| crew | `PUT`, `DELETE /photos/:id/tags/:tag_id` | Corrects a tag's `{reading, box}`, or removes it |
| crew | `GET /cameras` | Each camera's `offset_ms` |
| staff | `POST /results` `{results: [{bib, finished_at}]}` | Adds or corrects official times |
| staff | `DELETE /results/:bib`, `DELETE /photos/:id` | |
| staff | `GET /review`, `GET /disputes` | Photos with a tag that needs a decision |
| staff | `PUT /photos/:id/tags/:tag_id/decision` `{bib}` | Says who it is, or with null, nobody |
| staff | `GET /searches` | The open searches, oldest first |
| staff | `GET /searches/:bib/leads` | Tags that may be that runner, as `{photo, tag, reading, box, why, gap_ms, hidden}` |
| staff | `POST /searches/:bib/answer` `{tags: [{photo, tag}], note}` | Gives the runner those leads, and closes the search |
| staff | `POST /claim-codes` `{bibs}` | Issues the codes to hand to runners |
| staff | `DELETE /galleries/:bib/claim` | Takes a gallery back |
| staff | `PUT /members/:id/role` `{role}` | |

In a reading, `?` is one unreadable character, and `*` at either end is any number of them. A box is
`{left, top, right, bottom}` in pixels, and covers the whole person. Lists of photos, cameras,
searches and leads take `?limit=` (up to 200) and `?from=`. Pass a page's `next` as `from` until it's
null, even if a page is empty.

### When a photo has no square

A square's side is the photo's shorter side, rounded down to a multiple of 16 pixels, and its left
and top are multiples of 16 too. It's never shrunk, scaled or padded. So there's none if the photo is
under 16 pixels wide or high, or if one of these is true of each of the runner's boxes:

- The box is wider or taller than the square, or so nearly as large that no place on that grid holds it.
- It reaches into the last few pixels on the right or at the bottom, past the last multiple of 16.
- Every square that holds it would show part of a box that may be someone who opted out. That's always
  so for a photo that's withheld, and can be so for one that has a `shared_crop`.

Then `shared_square` is null, and the square's route gets 404.

## What makes sure of the rules

| Rule in NOTES.md | Proved | Only tested |
|-|-|-|
| 1. Private galleries | A gallery's list, pictures, disputes and links are only for its owner, and any other member gets the same 404 whatever is stored. Its pages list every photo that a tag gives the runner, and no others, and its picture route sends only those. A member gets a gallery exactly when it's free and they send its code, which is then used up. | The `boxes` in the list. That the code which staff are shown is the one that's stored. That no other route tells of a claim, a dispute or who is in a photo. |
| 1, 2. Matching | A reading fits a bib exactly when each character that was seen is in its place, and the bib has more only where there's a `*`. Unless the runner has disputed the photo, a tag gives it to them exactly when staff chose them, or when nobody has disputed or decided that tag and they're the only finisher within 10 seconds whose bib fits. | That a tag which needs a decision is in the review queue. That results and new tags are stored as they were sent. |
| 3, 8. Opt-outs | The crop or square that a link lists or asks for overlaps no box that may be someone who opted out, and contains a box of the runner who shares it. If it shows a box whose reading fits someone who opted out, then staff chose another runner, or else the objector finished over 60 seconds from the photo (10 if no character was read), and it fits a finisher within 10 seconds who has no other box. A photo is withheld only if no crop is safe. An opt-out by the owner or staff is recorded, and only the owner withdraws it. | That the JPEG holds just that crop, and that it's the largest one around that box. |
| 4. Links are current | All of a link's routes answer from the data as it's saved during that request, and its pages list every photo that may then be shared. A correction stores the new reading and box, and each existing link then shows, crops or drops the photo by them. | That each reply tells browsers not to keep a copy. |
| 5. Links end | Its routes answer only for a link that's still stored, hasn't expired, and was made by the gallery's present owner, and any other token gets the same 404. A new link lasts as long as was asked. Revoking one removes it, and a claim can't end without removing all of its links. | That a good link's routes go on to send their reply, and that deleting an account ends its links at once. |
| 6. Clocks | After every change, each camera's stored offset is the one that all of its clear tags and the results give, with each runner counted once. This has one gap, described below. If most of its runners' evidence lies in some range, so does the offset, and there is one if most, and at least three, agree within 10 seconds. | |
| 7. Disputes | A dispute is recorded for that photo and bib, stops each tag that gave the runner the photo, and changes no other. While it stands, their gallery and links neither list nor send the photo, and an open tag that would have matched them is unmatched. No change ends it unless the photo is removed, or is left with a tag that's assigned to that bib. A decision ends the chosen runner's dispute of that photo, and no other. The bibs that are found for `disputed_by` are exactly those whose disputes stand, in order. All of that goes for a dispute that an older release left waiting on a tag. | That an unmatched tag is in the review queue, and that each view of a photo has its `disputed_by`. |
| 9. A full store | An opt-out, a dispute, a revocation and the removal of a search each ask to use the store's reserve. | That they then work when memory is full, and that searches, answers and staff's additions leave them room. The reserve is about 3% of memory, so enough objections would fill it too. A full disk isn't tested. |
| 10. Asking | Opening, rewording or removing a search changes nothing but that search. While there's room, one is taken exactly when the gallery's owner asks and the bib has a result. What they read back comes from their own search alone. | That the reply's three fields are filled in rightly. Nothing checks what staff write in a note. |
| 11. Answers | The leads that are found for a runner, with their reasons and gaps, are exactly those that NOTES.md describes, and `hidden` goes by the same rule as links. An answer is taken only if the search is open and each entry is a lead just then. It assigns all of those tags to the runner, changes no other, and closes that search with its note. A refused one changes nothing. No answer edits a tag that's matched, assigned or rejected, or is in a photo that the runner disputes, and none ends anyone's dispute. Like a decision, it can still move a camera's offset, which open tags then follow. | The order and the pages of both lists. That two entries for one photo are refused. |
| 12. Private searches | The owner's three routes work only for the owner, and any other member gets the same 404 whatever is stored. A claim can't end without removing its search. There are no leads or answers once the owner's account is deleted. | That only staff can use their three routes, and that no other route tells of a search. That `/searches` drops a deleted account's search at once. |
| 13, 14. Squares | A square has equal sides of the size above, lies on the grid inside the photo, holds all of one of the runner's boxes, and overlaps no box that may be someone who opted out. It's around the box with the lowest tag id that has one, in the nearest place that's allowed, with a tie going left or up. There's none only if no box has one. From the same data, the rectangle that a link cuts from the photo's file is the one that the gallery lists. | That the JPEG holds just those pixels, and no metadata but its color profile. That tags' ids are in the order that they were added. |

**Where the proofs stop**
- They take the libraries' word for what the store's tables do, who is signed in, and how a reply is
  written. They're about calls that return, so a request could still fail with a 500.
- They know who is in a box only by its tag and the clock. Someone who opted out can still be shown
  if they're untagged or misread, or are photographed more than 60 seconds from their finish. If
  none of their bib was read, as in `*` or `???`, that limit is 10 seconds.
- A claim about a route's refusals or edits covers the function that it passes to the store. The few
  lines around that are only tested. What a gallery's and a link's lists and pictures send is proved
  of the whole handler.
- Codes and tokens are compared by `hash_secret`. That it's SHA-256, and that a new secret is random,
  is only tested. So is reading a picture's file by its name.
- The proof of the offsets supposes that a change's list of affected runners is complete. That list
  is checked on every change. The check is proved to be enough for any series of rows that are put
  or removed, but that proof isn't joined to each route's own edits. The offsets are proved right in
  a new store and kept right, and nothing checks those of a store that was edited by other means.
- A new route has to keep the offsets right and pass the proved rules in `State.rules`, and it can't
  call the two functions that send pictures. Anything else that it shows needs claims of its own.

**Checked at run time,** on every change, is the rest of `State.rules` in src/state.stet: what each
role may edit, that a tag is inside its photo, and the quotas.

**The tests** compare the server's cameras, galleries, links, pictures, squares, searches and leads
with a plain model over generated race days. They try each route as the wrong person, have staff
answer at the same time, play scenes with and without something private to see whether outsiders can
tell, remove a picture during its download, and inject crashes and disk faults into uploads and
removals. They restore older stores to see that no picture is lost. test/big_race.py runs 50,000
runners, a 32 MB picture and an answer of 200 tags through the built program, and test/full_store.py
fills its memory.
