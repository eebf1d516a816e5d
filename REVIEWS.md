# Reviews

The five bugs below have since been fixed, as has the gap about a note that reaches the next owner.

## 2027-01-08, at bd33785

A second review of the same code, which looked where the one below didn't. It found three more bugs,
each seen in the built program. The two below are still open. Cases start as the ticket's do, with a
camera whose clock is right, and photos of 320 by 160 at 12:00:00. Box L is 16, 16, 64, 144, box M is
128, 16, 176, 144, and box R is 240, 16, 288, 144.

### Bugs

**1. One runner's dispute uncovers someone who opted out, in another runner's link.**
- *Input:* 101 and 102 finish at 12:00:00. 104 finishes at 11:59:45, and opts out. A photo has `101`
  at L, `102` at M and `*` at R, which is 104. 101's link sends it 240 wide, without R. Then 102 sends
  `POST /galleries/102/photos/:id/dispute`.
- *Right answer:* R stays hidden, by rule 3, and by NOTES.md: "A runner who has disputed the photo
  still counts as being in a box whose tag would have matched them, so they can't account for
  another." The only finishers in the window are still 101 and 102, and each has another box.
- *What it did:* 101's `shared_crop` became the whole photo, and the existing link listed and sent it
  320 wide, with all of 104. The offset stayed 0, and staff had decided nothing. A restart changed
  nothing. The same happens with `10?` at R, if 104 finished at 11:55:00.
- Adding a second, open `102` at M hides R again.

**2. Once a full store is restarted, no runner can opt out or log in.**
- *Input:* start with `STET_MEMORY=128M`. 101 and 202 share a photo, and 101 has a link. Issue claim
  codes, 1,000 at a time, until they get 507 even after a pause of five seconds (about a million).
  202 can opt out, and opts back in. Stop the server, and start it with the same settings. 202 sends
  `PUT /galleries/202/opt-out`.
- *Right answer:* 204, and the link crops 202 out, by rule 9. It did just before the restart, and
  nothing was added since. README.md's only exceptions are "enough objections or staff decisions",
  and this store has none of either.
- *What it did:* 507 `memory`, still 95 seconds later, and the link went on listing the whole photo.
  A runner's `/login` got 507 too. It's the same after SIGTERM or a kill, when the store is filled with
  photos and tags instead, and at 256 MB.
- A runner who was signed in could still dispute and revoke. Staff could log in and opt 202 out, and
  a restart with 160 MB let 202 do it.

**3. A link sends some JPEGs in the wrong colors.** This takes an unusual file.
- *Input:* an ordinary YCbCr picture in red (220, 30, 32), with a JFIF segment and also an Adobe
  segment whose transform is 0. Or one with a JFIF segment, whose channels have the ids `R`, `G` and
  `B`. Upload it, tag it `101`, and get its `/picture` and `/square` from 101's link.
- *Right answer:* red, as the original is, since rule 14 promises "the photo's own pixels". Or else
  the upload is refused.
- *What it did:* 201, and then both pictures came out blue (87, 97, 223). Go's decoder, the only one
  that was tried, read all three files.

### Gaps for the owner to decide

Each was tried, and could hurt someone. NOTES.md allows all but the last.

1. **A note for one owner can reach the next.** Staff read a search, the gallery was taken back, and
   its new owner opened another. The answer to the first search closed the second, and the new owner
   read "Wanda, we saw no pump". An answer does close "whichever search is open", but rule 12 says
   that nobody else sees the note, "even after the gallery changes hands".
2. **One finisher can account for any number of boxes.** With the times of bug 1, a photo had `101`
   and two `*`s. Only one of those can be 102, yet the link showed both, so it could show 104.
3. **A photo that's withheld "until staff decide" isn't shown to staff.** `3?1` matched 301, and fitted
   311, who had opted out and finished 30 seconds before. 301's link lost the photo, which wasn't in
   `/review`, and 301's search had no leads.
4. **A square can be of a spectator.** 101 finished alone, and the crew tagged `*` at L and then `101`
   at R. Both matched, so the square was 0, 0, 160, 160, which has none of 101. It wasn't in `/review`.
5. **A wrong owner's dispute binds the right one.** After staff took the gallery back, the right owner
   had neither the photo nor a lead for it. It did stay in `/disputes`.
6. **A runner with no account can't join a full store,** and so has to ask staff to opt them out.
   `/join` got 503 in the store of bug 2, before the restart.

### What was tried, and held

- **A disk that refuses writes,** by a limit on file size, and not a disk that was really full. An
  opt-out and a removal got 507, and an upload 500 `unsure`. Nothing was lost or left behind, and
  writes worked again once the limit was lifted.
- **Older data:** a store that was written at 370e68e kept its links, opt-out, decision and dispute.
  That older build then refused to start on it, and so did a second server on the same folder. A
  linked `pictures` folder stops the start until it's named in `MORE_DATA`.
- **Repeats:** one idempotency key for two different uploads or removals, and eight of each at once.
  Uploads whose caller hung up. No picture was lost, and none was left over. One runner's repeated
  opt-outs, each with a new key, didn't use up a full store's reserve.
- **Load:** up to 300 visitors at once for a 12 MB picture, with 256 MB to 2 GB of memory. Some got 503,
  while opt-outs and uploads went on. 40 visitors who never read held nobody up. With 20 finishers a
  second, 5,000 opt-outs and 100 tags in each photo, a page of 200 took at most 4.6 s.
- **Input:** time zones, leap seconds, bad cursors, malformed decisions, odd text, and every page of
  1,164 photos. Thumbnails, trailers and comments don't reach a link, though an APP14 segment that
  isn't Adobe's does.
- **Accounts:** a dismissed member of staff loses access at once, and whoever takes a deleted
  organizer's name gets no role. The log had no link's token, session's token or description.

Setting the machine's clock back wasn't tried.

## 2027-01-08, at ecebde2

Two bugs, both seen in the built program, and both in unusual conditions. Times are on one day, with
a camera whose clock is right.

### Bugs

**1. Three misread bibs can outvote five right ones, and give a photo to the wrong runner.**
- *Input:* 901 to 905 finish at 11:00, 1901 to 1903 at 10:00, 101 at 12:00 and 111 at 13:00. A photo
  at 11:00 has clear tags of 901 to 905, and one at 12:00 has `1?1`. The offset is 0, and 101 has
  that photo. The crew then add a photo at 10:00, of 1901 to 1903 with their first digit out of
  sight, and tag it `901`, `902` and `903`.
- *Right answer:* nothing changes, by rule 6: "A few misread bibs can't throw off a camera's clock."
  Five of the eight clear tags are right, and all five runners have one. Nothing does change if 1901
  to 1903 and their photo are at 11:30.
- *What it did:* `offset_ms` became -3600000. 101 got 404 for their photo, while 111's gallery and
  111's existing link both sent it. The five right tags became `unmatched`.
- *With one misread bib:* if only 901 to 903 are tagged at 11:00, a single `901` in a photo at 10:00
  turns the offset to null, and 101's gallery empties. The same tag at 13:00 does no harm.
- It takes a camera that has seen few runners clearly, since about half of them have to be misread.

**2. In a full store, staff's decisions use up the room for opt-outs.**
- *Input:* start with `STET_MEMORY=128M`. 101 and 202 share a photo, and 101 has a link. Add 1,000
  photos with 100 `*` tags each. Issue claim codes, 1,000 at a time, until they get 507 even after a
  pause of five seconds (about 980,000). 202 can still opt out, and opts back in. Staff then give
  29,000 of the tags to a third runner, by `PUT …/decision`. 202 sends `PUT /galleries/202/opt-out`.
- *Right answer:* 204, and the link crops 202 out, by rule 9: "I can opt out … even when the store is
  full." NOTES.md says that staff can still decide then. The only exception that README.md gave was
  "enough objections", and this store has no opt-out or dispute in it.
- *What it did:* 507 `memory`, and the same 30 seconds later, in both of two runs. The link still
  listed the whole photo. Staff could still opt 202 out, and a dispute and a revocation worked.

### Gaps for the owner to decide

README.md or NOTES.md allows each of these. Each was tried, and could hurt someone.

1. **A link can show someone who opted out.** It showed all of 304, who had, in each of these cases:
   - They finished 11 seconds before the photo, were tagged `*`, and 101 was the only finisher in the
     window. That photo of 304 alone went to 101's gallery and link, with no word from staff.
   - They finished just over 60 seconds before it, were tagged `30?`, and 305 was in the window.
   - They were misread as `384`, which fits no finisher. Such a box could be hidden until it's decided.
   - They weren't tagged, or staff gave their box to 305 although it read `304`.
2. **A wrong owner can undo an opt-out.** It stays undone after staff take the gallery back, and
   nobody is told.
3. **Removing a result settles a tie.** `10?` fitted 101 and 102. Once 102's result was removed, as
   for a disqualification, 101 got the photo and it left the review queue, with no decision.
4. **A camera whose clock is reset gives earlier photos to the wrong runners,** once most of its
   runners come after the reset. A `1?1` went from 101 to 111, and stayed `matched`.
5. **One opt-out for a mistyped bib withholds other runners' photos.** Staff sent `3O4`, with a letter
   O, and a photo with a `*` beside its runner was withheld. Staff can't list opt-outs, and can only
   withdraw one by claiming its gallery.
6. **One runner's dispute can empty other galleries.** It took a camera from three runners to two,
   and so took away its offset.
7. **A dispute can stand in no queue.** Once staff removed the disputed tag, the photo was in neither
   `/disputes` nor `/review`, though `disputed_by` still named the runner.
8. **Objections fill a full store's reserve sooner than README.md said.** With 128 MB, filled as in
   test/full_store.py, a runner's opt-out got 507 after 15,000 others, and staff's after 152,000.
   By 59,000, a runner who had signed out got 507 from `/login`.

### What was tried, and held

- **Pictures:** 279 crops and squares matched their originals pixel for pixel, by Go's decoder.
  They covered each allowed sampling, gray, RGB, restart markers, odd sizes, qualities from 1 to 100,
  and a 30 MB picture. Broken headers and files that were cut short were refused, with no panic.
- **Edges:** a lead and an opt-out at 60 seconds and just over, gaps under a millisecond, years 0 and
  9999, odd camera names as cursors, a link's expiry, and a square that moves for an opt-out.
- **Callers:** 17 routes as a stranger, another runner and the crew. Repeats with an idempotency key.
  Six claims of one code, 110 new links, two answers for one tag and six removals, each at once.
- **Restarts and files:** a kill during six streams of uploads lost nothing that was acknowledged. A
  lost file gets 503. A stored file that's cut short gets 500 from a link, but is sent to its owner
  as it is, with 200.
- **Size:** 50,000 runners, 15 cameras, 750,000 tags and 5,000 opt-outs. Correcting 1,000 results took
  under 0.2 s, the slowest page 0.7 s, and a restart 3 s. Sixteen readers at once all got 200.

A full disk wasn't tried.
