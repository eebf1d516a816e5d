# Reviews

## 2027-01-08, at ecebde2

Two bugs, both seen in the built program, and both in unusual conditions. Times are on one day, with
a camera whose clock is right.

### Bugs

**1. Three misread bibs can outvote five right ones, and give a photo to the wrong runner.**
- *Input:* 901 to 905 finish at 11:00, 1901 to 1903 at 10:00, 101 at 12:00 and 111 at 13:00. A photo
  at 11:00 has clear tags of 901 to 905, and one at 12:00 has `1?1`. The offset is 0, and 101 has
  that photo. The crew then add a photo at 10:00, of 1901 to 1903 with their first digit out of
  sight, and tag it `901`, `902` and `903`.
- *Right answer:* nothing changes, by rule 6: "A few misread bibs can't throw off a camera's clock."
  Five of the eight clear tags are right, and all five runners have one. Nothing does change if 1901
  to 1903 and their photo are at 11:30.
- *What it did:* `offset_ms` became -3600000. 101 got 404 for their photo, while 111's gallery and
  111's existing link both sent it. The five right tags became `unmatched`.
- *With one misread bib:* if only 901 to 903 are tagged at 11:00, a single `901` in a photo at 10:00
  turns the offset to null, and 101's gallery empties. The same tag at 13:00 does no harm.
- It takes a camera that has seen few runners clearly, since about half of them have to be misread.

**2. In a full store, staff's decisions use up the room for opt-outs.**
- *Input:* start with `STET_MEMORY=128M`. 101 and 202 share a photo, and 101 has a link. Add 1,000
  photos with 100 `*` tags each. Issue claim codes, 1,000 at a time, until they get 507 even after a
  pause of five seconds (about 980,000). 202 can still opt out, and opts back in. Staff then give
  29,000 of the tags to a third runner, by `PUT …/decision`. 202 sends `PUT /galleries/202/opt-out`.
- *Right answer:* 204, and the link crops 202 out, by rule 9: "I can opt out … even when the store is
  full." NOTES.md says that staff can still decide then. The only exception that README.md gave was
  "enough objections", and this store has no opt-out or dispute in it.
- *What it did:* 507 `memory`, and the same 30 seconds later, in both of two runs. The link still
  listed the whole photo. Staff could still opt 202 out, and a dispute and a revocation worked.

### Gaps for the owner to decide

README.md or NOTES.md allows each of these. Each was tried, and could hurt someone.

1. **A link can show someone who opted out.** It showed all of 304, who had, in each of these cases:
   - They finished 11 seconds before the photo, were tagged `*`, and 101 was the only finisher in the
     window. That photo of 304 alone went to 101's gallery and link, with no word from staff.
   - They finished just over 60 seconds before it, were tagged `30?`, and 305 was in the window.
   - They were misread as `384`, which fits no finisher. Such a box could be hidden until it's decided.
   - They weren't tagged, or staff gave their box to 305 although it read `304`.
2. **A wrong owner can undo an opt-out.** It stays undone after staff take the gallery back, and
   nobody is told.
3. **Removing a result settles a tie.** `10?` fitted 101 and 102. Once 102's result was removed, as
   for a disqualification, 101 got the photo and it left the review queue, with no decision.
4. **A camera whose clock is reset gives earlier photos to the wrong runners,** once most of its
   runners come after the reset. A `1?1` went from 101 to 111, and stayed `matched`.
5. **One opt-out for a mistyped bib withholds other runners' photos.** Staff sent `3O4`, with a letter
   O, and a photo with a `*` beside its runner was withheld. Staff can't list opt-outs, and can only
   withdraw one by claiming its gallery.
6. **One runner's dispute can empty other galleries.** It took a camera from three runners to two,
   and so took away its offset.
7. **A dispute can stand in no queue.** Once staff removed the disputed tag, the photo was in neither
   `/disputes` nor `/review`, though `disputed_by` still named the runner.
8. **Objections fill a full store's reserve sooner than README.md said.** With 128 MB, filled as in
   test/full_store.py, a runner's opt-out got 507 after 15,000 others, and staff's after 152,000.
   By 59,000, a runner who had signed out got 507 from `/login`.

### What was tried, and held

- **Pictures:** 279 crops and squares matched their originals pixel for pixel, by Go's decoder.
  They covered each allowed sampling, gray, RGB, restart markers, odd sizes, qualities from 1 to 100,
  and a 30 MB picture. Broken headers and files that were cut short were refused, with no panic.
- **Edges:** a lead and an opt-out at 60 seconds and just over, gaps under a millisecond, years 0 and
  9999, odd camera names as cursors, a link's expiry, and a square that moves for an opt-out.
- **Callers:** 17 routes as a stranger, another runner and the crew. Repeats with an idempotency key.
  Six claims of one code, 110 new links, two answers for one tag and six removals, each at once.
- **Restarts and files:** a kill during six streams of uploads lost nothing that was acknowledged. A
  lost file gets 503. A stored file that's cut short gets 500 from a link, but is sent to its owner
  as it is, with 200.
- **Size:** 50,000 runners, 15 cameras, 750,000 tags and 5,000 opt-outs. Correcting 1,000 results took
  under 0.2 s, the slowest page 0.7 s, and a restart 3 s. Sixteen readers at once all got 200.

A full disk wasn't tried.
