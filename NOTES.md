# Notes

## Open questions
None.

## Rules that must always hold
1. Only I can open my gallery, and it holds only pictures that my bib and finish time fit, or that staff gave me.
2. A partial bib that fits several runners in the time window gives the picture to none of them until staff decide.
3. Once I opt out, no link shows any part of a box that is me, or may be me. That includes an undecided box whose partly read bib fits mine, in a photo taken within a minute of my finish. Nobody's dispute uncovers me, unless it changes the camera's offset.
4. A link shows what's true now: a corrected tag, a dispute or an opt-out changes every existing link at once.
5. A link stops working when it expires, when I revoke it, or when the gallery is no longer mine.
6. A few misread bibs can't throw off a camera's clock, even when they read as runners whom it has seen.
7. A photo that I've disputed isn't in my gallery or my links until staff say that I'm in it.
8. I can sign in, opt out, dispute a photo and revoke a link even when the store is full, also after a restart.
9. Asking staff to search gives me no photo until they answer, and tells me nothing about anyone else.
10. An answer gives all of its tags or none, and never overrides a match, an earlier decision or my dispute.
11. Only staff and I ever see my description and their note, even after the gallery changes hands.
12. A square is exactly square, and shows all of one of my boxes.
13. A link's square is the very rectangle that my gallery lists, in the photo's own pixels, with nothing scaled or padded.

## Other rules
**Matching**
- Matching has a window of 10 seconds either side of the official finish time.
- A partial bib is judged against the results so far. A later import can bring a tie, and removing a result can settle one. So import them before handing out claim codes, and keep the time of anyone who crossed the line.
- `*` can match a lone finisher, though it may be a spectator. A runner can also match two boxes, and their crop is then around the first that can be cut out.
- A clear tag's *lag* is its photo's time less its runner's finish. An offset *fits* a runner if it's within 10 seconds of one of their lags.
- A camera's *rough* offset is the median of its runners' median lags, if most runners have no lag over 10 seconds from that. Otherwise it's the same median, of just the lags from the first to the last that fit the most runners. If those two are over 20 seconds apart, there's no offset. Of two in the middle, a median is the earlier.
- Each runner votes for the median of their lags within 10 seconds of the rough offset, or else for their nearest.
- A camera has an offset once at least three runners, and most of those it has seen clearly, vote within 10 seconds of the votes' median, which is that offset. Until then its tags match nobody, and wait in the review queue.
- A runner counts once for each camera, however many shots they're in. A disputed tag doesn't count, nor does one that staff gave to someone else or to nobody.
- A camera's clock has one offset. If it's reset during the race, upload the later pictures under a new camera name.
- A clear bib outside its runner's window matches nobody, since it may have been misread. Staff decide.
- Matches follow the data. A corrected result or a new offset can give a photo or take it away, but never overrides staff.
- A bib is the text that's printed on it, 1 to 8 digits or capital letters, so "007" isn't "7".

**Disputes and decisions**
- A dispute at once stops each tag that gave the runner that photo, and those give it to nobody until staff decide. A runner can dispute a decision too.
- A dispute is about the whole photo, and belongs to the bib. It ends when staff afterwards give one of the photo's tags to that bib, and the runner may then dispute again. No change of a tag, a result, the offset or the owner ends it, nor does a decision for someone else or for nobody.
- In data from an older release, a dispute counts if one of its tags is still `disputed`, and none of the photo's is assigned to that bib.
- Meanwhile, an open tag that would have matched that runner is `unmatched`. They're still a candidate of an ambiguous tag, so a dispute settles no tie.
- `GET /disputes` lists a photo while one of its tags is `disputed`, which may be shorter or longer than the dispute lasts. A photo's `disputed_by` has the bibs whose disputes stand, sorted as text, and the crew see it too.
- Staff can give a tag to any bib that has a result, whatever the reading and the time say.
- Only staff can edit or remove a tag that's disputed or decided. Changing its reading reopens it.

**Searches**
- A gallery has at most one search, and it takes a result to open or reword it. Rewording an open one keeps its place in the queue. Asking again after an answer drops the note, and goes to the back.
- Only an answer closes a search. It stays open through ordinary decisions, and if the result is removed.
- An answer names its search by `id`, and gets 409 if the bib's open search is another. Rewording an open search keeps its id, so an answer closes it even if that was after staff read it. Any other search has a new id.
- A search goes for good when its owner removes it or deletes their account, or the gallery is taken back. The tags that it gave stay.
- A *gap* is a photo's corrected time less the runner's finish. Without an offset or a result there's none, and so no lead. Its limits are on either side, and inclusive. They and the order go by the exact gap, and `gap_ms` is rounded down.
- A *lead* is an `ambiguous`, `unmatched` or `disputed` tag, in a photo that the runner neither has nor disputes, for one of three reasons:
  - `fits`: at least one character was read, it fits the bib, and the gap is within 60 seconds.
  - `misread`: it has no `?` or `*`, is as long as the bib and differs in exactly one place, and the gap is within 10 seconds.
  - `unread`: it's only `?` and `*`, it fits the bib, and the gap is within 10 seconds.
- Leads come in that order, then nearest gap first, then in the order that photos and then tags were added. They follow the present data, so if an offset or the result changes between two pages, a lead can be on both or neither.
- A lead is `hidden` if its tag, or another with the very same box, may be someone who opted out. Overlapping a hidden box isn't enough.
- An answer gives each tag just as a decision does, so it can uncover a hidden box, or move a camera's offset. Each has to be a lead just before the answer, and no two may be in one photo.

**Opt-outs and crops**
- An opt-out narrows links, and not private galleries. Anyone else in the picture can still download all of it.
- An opt-out counts for a bib with no result. So one runner who never started hides every undecided `*`, and each partial bib that fits theirs.
- A box is hidden if it may be someone who opted out: the one whom staff chose, any of its candidates, or whoever disputed it. A bib that fits is enough if its runner has no result, the clock points to nobody but those who are in the photo's other boxes or dispute it, or the tag is unmatched, disputed or rejected.
- An open tag with at least one character that was read is also hidden if it fits someone who opted out and finished within 60 seconds either side of the photo, by the corrected clock. Exactly 60 counts. That can withhold the photo from the links of the runner whom the tag matches, until staff decide it. It doesn't apply to a reading of only `?` and `*`.
- While a runner's dispute stands, they account for no box in that photo, whatever becomes of their tag.
- Only marked boxes are hidden. Tag someone whose bib can't be seen as `*`.
- A crop shows all of the sharing runner's box, and is cut on a grid of 16 pixels. So a photo can be withheld when the two boxes are less than 16 pixels apart.
- A runner who opts out is hidden from their own links too, and can't make new ones.
- Staff can opt out a runner who has no account. An opt-out outlasts the claim and the account.

**Squares**
- A square's side is the uploaded photo's shorter side, rounded down to a multiple of 16 pixels, even if `shared_crop` is smaller.
- It lies inside the photo, its left and top are multiples of 16, it contains all of the runner's box, and it overlaps no hidden box. It needn't lie inside `shared_crop`.
- Of the places that allow this, it takes the one whose center is nearest the box's. A tie goes to the one further left, or further up.
- So a square that would show a hidden box moves, and the runner may be off center. If no place is clear, that box has no square, since its side never shrinks.
- Of a runner's several boxes, it's around the first that has a square, in the order that the tags were added. A corrected tag keeps its place.

**Galleries and links**
- Bibs and times are public, so a claim takes a one-time code from staff. A new code replaces the old one.
- A link is for the whole gallery, including photos that are matched later. Its pictures have the original's colors, and no metadata but their color profile and a bare note of whether they're YCbCr or RGB.
- Staff are trusted with every gallery. They can take one back, claim it with a new code, and withdraw its opt-out. Taking a gallery back doesn't restore an opt-out that a wrong owner withdrew.
- Taking a gallery back or deleting the account ends its links for good. Photos, tags and disputes stay.

**Limits**
- A picture is a baseline JPEG of up to 32 MB. One that's progressive, CMYK, sampled at 4:1:1 or 4:1:0, or rotated only by its Exif tag, is refused.
- A picture whose file has been lost gets 503, and stays listed until staff remove its photo.
- A photo can't be removed while the disk refuses even an empty file, since a crash could then leave its picture there for good.
- A photo has at most 100 tags, and a gallery 100 live links, each for up to 366 days.
- A request has at most 1,000 results or bibs, and a dispute's reason 1,000 bytes.
- A search's description has 1 to 1,000 bytes. An answer has at most 200 tags, and a note of 1,000 bytes.
- A full store keeps room for objections by refusing other changes with 507, even from staff. README.md says which, and when. A runner can still remove their search, or reword it to be no longer.
- One server holds one race.
