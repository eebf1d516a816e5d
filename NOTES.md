# Notes

## Open questions
None.

## Rules that must always hold
1. Only I can open my gallery, and it holds only pictures that my bib and finish time fit, or that staff gave me.
2. A partial bib that fits several runners in the time window gives the picture to none of them until staff decide.
3. Once I opt out, no link shows any part of a box that is me, or may be me. That includes an undecided box whose partly read bib fits mine, in a photo taken within a minute of my finish. Nobody's dispute uncovers me, unless it changes the camera's offset.
4. A link shows what's true now: a corrected tag, a dispute or an opt-out changes every existing link at once.
5. A link stops working when it expires, when I revoke it, or when the gallery is no longer mine.
6. A few misread bibs can't throw off a camera's clock, even when they read as runners whom it has seen.
7. A photo that I've disputed isn't in my gallery or my links until staff say that I'm in it.
8. I can sign in, opt out, dispute a photo and revoke a link even when the store is full, also after a restart.
9. Asking staff to search gives me no photo until they answer, and tells me nothing about anyone else.
10. An answer gives all of its tags or none, and never overrides a match, an earlier decision or my dispute.
11. Only staff and I ever see my description and their note, even after the gallery changes hands.
12. A square is exactly square, and shows all of one of my boxes.
13. A link's square is the very rectangle that my gallery lists, in the photo's own pixels, with nothing scaled or padded.

## Other rules
README.md explains tags, verdicts, offsets and links, and has the known limits.

**Matching**
- A bib is the text that's printed on it, 1 to 8 digits or capital letters, so "007" isn't "7".
- A runner can match several boxes of one photo. Their crop is around the first that can be cut out, and their square around the first that has one, in the order that the tags were added. A corrected tag keeps its place.

**Disputes and decisions**
- A dispute at once stops each tag that gave the runner that photo, even one that staff decided.
- A dispute is about the whole photo. It ends only when staff afterwards give one of the photo's tags to that bib, and the runner may then dispute again.
- A runner who disputes a photo is still a candidate of its ambiguous tags, so a dispute settles no tie.
- In data from an older release, a dispute counts if one of its tags is still `disputed`, and none of the photo's is assigned to that bib.
- A photo's `disputed_by` has the bibs whose disputes stand, sorted as text.
- Staff can give a tag to any bib that has a result, whatever the reading and the time say.
- Only staff can edit or remove a tag that's disputed or decided.

**Searches**
- A gallery has at most one search, and it takes a result to open or reword it. Only an answer closes it.
- Rewording an open search keeps its id and its place in the queue, so an answer closes it even if that was after staff read it. Asking again after an answer drops the note, and goes to the back with a new id.
- An answer gets 409 if the bib's open search isn't the one that it names.
- A search goes for good when its owner removes it or deletes their account, or the gallery is taken back. The tags that it gave stay.
- A *gap* is a photo's corrected time less the runner's finish. Without an offset or a result there's none, and so no lead. Its limits are on either side, and inclusive. They and the order go by the exact gap, and `gap_ms` is rounded down.
- A *lead* is an `ambiguous`, `unmatched` or `disputed` tag, in a photo that the runner neither has nor disputes, for one of three reasons:
  - `fits`: at least one character was read, it fits the bib, and the gap is within 60 seconds.
  - `misread`: it has no `?` or `*`, is as long as the bib and differs in exactly one place, and the gap is within 10 seconds.
  - `unread`: it's only `?` and `*`, it fits the bib, and the gap is within 10 seconds.
- Leads come in that order, then nearest gap first, then in the order that photos and then tags were added. They follow the present data, so if an offset or the result changes between two pages, a lead can be on both or neither.
- A lead is `hidden` if its tag, or another with the very same box, may be someone who opted out. Overlapping a hidden box isn't enough.
- An answer gives each tag just as a decision does, so it can uncover a hidden box, or move a camera's offset. Each has to be a lead just before the answer, and no two may be in one photo.

**Opt-outs and crops**
- An opt-out narrows links, and not private galleries. Anyone else in the picture can still download all of it.
- An opt-out outlasts the claim and the account.
- A runner who opts out is hidden from their own links too, and can't make new ones.
- An assigned box is hidden only if staff chose someone who opted out. A disputed box is hidden if its disputer opted out. And any box that isn't assigned is hidden if its reading fits someone who opted out, and one of these is true:
  - They're one of its candidates, or have no result.
  - At least one character was read, and their gap is within 60 seconds.
  - The tag is disputed or rejected.
  - No candidate *accounts for* the box. One does unless they're in another of the photo's boxes, or their dispute of it stands, whatever became of their tag.
- A crop is cut on a grid of 16 pixels. So a photo can be withheld when the two boxes are less than 16 pixels apart.

**Squares**
- Of the places that README.md allows, a square takes the one whose center is nearest the box's. A tie goes to the one further left, or further up. So a square that would show a hidden box moves, and the runner may be off center.
- A square is cut from the uploaded photo, so it needn't lie inside `shared_crop`, and may be larger.

**Galleries and links**
- A new claim code replaces the old one.
- A link's pictures have the original's colors, and no metadata but their color profile and a bare note of whether they're YCbCr or RGB.
- Staff are trusted with every gallery, since they can take one back and claim it with a new code.
- Taking a gallery back or deleting the account ends its links for good. Photos, tags and disputes stay.

**Limits**
- A picture is a baseline JPEG of up to 32 MB. One that's progressive, CMYK, sampled at 4:1:1 or 4:1:0, or rotated only by its Exif tag, is refused.
- A picture whose file has been lost gets 503, and stays listed until staff remove its photo. One whose file has been cut short gets 500 from a link, but its owner is sent it as it is.
- A photo can't be removed while the disk refuses even an empty file, since a crash could then leave its picture there for good.
- A photo has at most 100 tags, and a gallery 100 live links, each for up to 366 days.
- A request has at most 1,000 results or bibs, and a dispute's reason 1,000 bytes.
- A search's description has 1 to 1,000 bytes. An answer has at most 200 tags, and a note of 1,000 bytes.
