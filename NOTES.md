# Notes

## Rules that must always hold
1. What I'm offered, whole or cut, is my color and material, and at least my size. It's turned sideways only if I allowed that.
2. In a ring, I give exactly one piece of my own and get exactly one.
3. A piece is in at most one open ring, and it's never swapped twice.
4. A swap completes only when everyone has agreed to that very ring, at those sizes, and nobody can agree for me. A withdrawn ring is never swapped.
5. A rejected ring is never proposed again unchanged.
6. Of the needs that could be in a ring, the one that has waited longest gets its ring first, as the lists stood when the search began.
7. Only the people in a ring can see it, talk in it or answer it.
8. If I can have a ring without the members who dropped things, their drops never let a newer need take it from me.
9. No member can keep the others from being matched. This doesn't cover the rings with her that her partner has to reject first.
10. While the server runs, no member has more than 2,000 changes saved in any 24 hours.
11. Cutting never makes or loses cloth: what I hand over and what I keep fit together into exactly the piece that I listed, with the grain as it was.
12. My piece is cut only if I marked it `cut` and everyone agreed, and no leftover is listed twice.
13. Correcting a size never changes a listing's fabric, its `cut` or its `turn`, and every need keeps its place in line. A ring that it withdraws has no priority: the oldest need still gets its shortest ring, even with a newcomer.
14. Nobody else can correct my listing.
15. If the server accepted our listings and we can have a ring, it gets matched, with the same memory and after a restart too.

## Other rules
- A ring is "unchanged" when the same people would hand the same people the same color, material and size, whether it's whole or cut from any piece. A 10x24 isn't a 24x10, since the grain differs. A rejection lasts forever.
- A ring has two to four people, and doesn't expire.
- Anyone who can reach the server may join, and a member's connections aren't limited.
- Gaps in the numbering may show that other rings exist, or that a giver had no room for a leftover. Someone who is offered a piece may also guess that it was just freed.
- The printout is a convenience. News and `SHOW` are the record.
- Waiting is counted for each need, from when it was listed. A rejection doesn't cost it its place.
- Rings are chosen from the lists as they stood when the search began. A listing that's added or freed during a search waits for the next one, however old it is. So does a ring that only a correction during the search makes possible.
- If a listing that a search chose is corrected while it runs, its ring opens with the new size, so long as the piece still meets the need and the ring wasn't rejected.
- A member spoils a search if, while it runs, she drops a listing that it chose, corrects one so that its ring no longer fits or is a rejected one, or rejects a ring just like one that it chose. If corrections rule a ring out only together, it's the later one that spoils it. The rings ahead of hers are opened, and the search is run again for the rest.
- After one spoiled search, her other listings still count. After a second, she's left out until no ring is waiting to be opened, so a newer need may get what she wanted. Her needs keep their places, and she's then matched again without sending anything.
- A color or a material is one word of up to 32 bytes, such as `sky-blue`. It may be in any script. Words match only if they're spelled alike, apart from capitals, so `navy` isn't `blue`, and `WEISS` isn't `weiß`.
- Each side of a size is digits with at most one decimal point, so a sign or an exponent gets `ERR size`. A size has up to three decimal places, and is at most 100,000 inches each way.
- If several of a member's pieces would do, the smallest in area as listed is offered, or the oldest on a tie. One that would repeat a rejected ring won't do. Each giver's need and piece are settled before the next giver's.
- A piece goes whole unless it's marked `cut`. Then the need is laid in a corner, upright if it fits so, and the end and then the side are cut off, each only if it's 2 inches or more.
- The 2 inches apply only across the cut, so a 1-inch strip can leave a side of 43x1.
- Leftovers are listed with the swap, marked `cut`, and numbered as the ring shows them. They use none of her minute or her day.
- With room for only one of two leftovers, the larger in area is listed, or the end on a tie. The other gets no number and no news of its own, and the ring still shows that she keeps it.
- A piece or a need that's in an open ring can't be dropped. A swap takes both off the lists.
- If two identical rings are open, rejecting one leaves the other open.
- A room stays open for talk after its swap, but not after a rejection or a withdrawal.
- A member's latest 200 messages in each room are kept, of up to 500 bytes each. Rings and their other news are kept for good, and the daily limit is the only one on how they grow.
- News counts as told once she has sent a line after it. A line that she had typed ahead doesn't count. If she just hangs up, she hears it again at her next login.
- `RINGS` lists all of her open rings and her latest 50 of any kind. `SHOW` works for older ones too.
- The guild holds 1,000 members, each with up to 50 pieces and 50 needs.
- A change that's refused counts toward her day, unless it was refused with `ERR slow` or couldn't be parsed. A try counts until 24 hours after it was saved or refused. A restart begins the count afresh.
- An address may try to join 50 times an hour.
- Once three quarters of the server's connections are taken, an address that holds 50 gets no more.
- A name is up to 32 ASCII letters, digits and hyphens. A password has at least 8 characters, may contain spaces, and can't be a common one.
- The connection is closed after a line of over 1,024 bytes. Before login, it's also closed after a wrong password, a line that isn't a command, or five silent minutes.
