# Notes

## Open questions
- **How wide is "the time window"?** The spec gives no number. It's 10 seconds either side of the official finish time.
- **Does an opt-out hide a runner from other runners' private galleries?** The spec says that it narrows sharing, so it only affects links. Anyone else in the picture can still download all of it.
- **When are the results complete?** The service can't tell. A partial bib is compared with the results that it has, so it may fit one runner until a later import brings a second. Import them before tagging, or before handing out claim codes.

## Rules that must always hold
1. Only I can open my gallery, and it holds only pictures that my bib and finish time fit, or that staff gave me.
2. A partial bib that fits several runners in the time window gives the picture to none of them until staff decide.
3. Once I opt out, no link shows any part of a box that is me, or may be me.
4. A link shows what's true now: a corrected tag, a dispute or an opt-out changes every existing link at once.
5. A link stops working when it expires, when I revoke it, or when the gallery is no longer mine.
6. A few misread bibs can't throw off a camera's clock.
