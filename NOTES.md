# Notes

## Rules that must always hold
1. What I'm offered, whole or cut, is my color and material, and at least my size. It's turned sideways only if I allowed that.
2. In a ring, I give exactly one piece of my own and get exactly one.
3. A piece is in at most one open ring, and it's never swapped twice.
4. A swap completes only when everyone has agreed to that very ring, at those sizes. A withdrawn ring is never swapped.
5. A rejected ring is never proposed again unchanged.
6. Nobody else can agree for me, or correct my listing.
7. Only the people in a ring can see it, talk in it or answer it.
8. Of the needs that could be in a ring, the one that has waited longest gets its ring first, as the lists stood when the search began. If I can have a ring without the members who dropped things, their drops never let a newer need take it from me.
9. Correcting a size never changes a listing's fabric, its `cut` or its `turn`, and every need keeps its place in line. A ring that it withdraws has no priority: the oldest need still gets its shortest ring, even with a newcomer.
10. If the server accepted our listings and we can have a ring, it gets matched, with the same memory and after a restart too. No other member can keep us from that, though I may first have to reject many rings with her.
11. Cutting never makes or loses cloth: what I hand over and what I keep fit together into exactly the piece that I listed, with the grain as it was, and no leftover is listed twice.
12. My piece is cut only if I marked it `cut` and everyone agreed.
13. While the server runs, no member has more than 2,000 changes saved in any 24 hours.

## Other rules
These are the ones that neither SPEC.md nor README.md gives.

### Listings
- A color or a material is one word of up to 32 bytes, such as `sky-blue`. It may be in any script. Words match only if they're spelled alike, apart from capitals and how an accent is encoded, so `navy` isn't `blue`, and `WEISS` isn't `weiß`.
- Each side of a size is digits with at most one decimal point, so a sign or an exponent gets `ERR size`. A size has up to three decimal places, and is at most 100,000 inches each way.
- A leftover has to be 2 inches only across its cut, so a 1-inch strip can leave a side of 43x1.
- Leftovers are numbered in the order that the ring shows them. One that there's no room for gets no number, and no news of its own.

### Matching
- A ring is "unchanged" when the same people would hand the same people the same color, material and size. A 10x24 isn't a 24x10, since the grain differs.
- Waiting is counted for each need, from when it was listed. A rejection doesn't cost it its place.
- A piece that would repeat a rejected ring is passed over for her next smallest. Each giver's need and piece are settled before the next giver's.
- A listing that's added or freed during a search waits for the next one, however old it is. So does a ring that only a correction during the search makes possible.
- If a listing that a search chose is corrected while it runs, its ring opens with the new size, so long as the piece still meets the need and the ring wasn't rejected. Otherwise the correction spoils the search. If corrections rule a ring out only together, it's the later one that spoils it.
- Rejecting a ring just like one that a search chose spoils it too. The rings ahead of a spoiled one are still opened.
- After one spoiled search, her other listings still count. While she's left out for a second, a newer need may get what she wanted. Her needs keep their places, and she's then matched again without sending anything.

### Rings, rooms and news
- A ring doesn't expire.
- `RINGS` lists all of her open rings and her latest 50 of any kind. `SHOW` works for older ones too.
- A room stays open for talk after its swap, but not after a rejection. A withdrawn ring's talk doesn't carry over if it's proposed again.
- A member's latest 200 messages in each room are kept, of up to 500 bytes each. A ring's other news is kept for good, and only the daily limit and memory bound how rings and their news grow.
- News counts as told once she has sent a line after it. A line that she had typed ahead doesn't count. If she just hangs up, she hears it again at her next login.
- The printout is a convenience. News and `SHOW` are the record.
- Gaps in the numbering may show that other rings exist, or that a giver had no room for a leftover. Someone who is offered a piece may also guess that it was just freed.

### Members and connections
- A name is up to 32 ASCII letters, digits and hyphens, and its capitals don't matter. A password has at least 8 characters, may contain spaces, and can't be a common one.
- A change that's refused counts toward her day, unless it was refused with `ERR slow` or couldn't be parsed. A try counts until 24 hours after it was saved or refused. A restart begins the count afresh.
- An address may try to join 50 times an hour.
- Once three quarters of the server's connections are taken, an address that holds 50 gets no more.
- The connection is closed after a line of over 1,024 bytes. Before login, it's also closed after a wrong password, a line that isn't a command, or five silent minutes.
