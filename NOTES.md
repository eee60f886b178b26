# Notes

## Open questions
- **When is a ring "unchanged"?** Here it's when the same people would hand the same people pieces of the same color, material and size. So listing a piece or a need again doesn't bring a rejected ring back, and neither does a second piece just like the first. A rejection lasts forever, even one made by mistake.
- **How short is a "short" ring?** Here it has two to four people.
- **Should a ring expire?** The spec gives no deadline, so there's none. If someone never answers, anyone else in the ring can reject it.
- **Who counts as a member?** Here it's anyone who can reach the server and joins with a name and a password. Nobody can remove a member or reset a password, so one address could use up the guild's 1,000 places for good in 20 hours. The alternative is to join by invitation.
- **May outsiders know that a ring exists?** Rings and listings are numbered across the guild, so a gap shows that others were made. And if a ring is rejected, one of its pieces may be offered to an outsider, who can then guess that it was just freed. Here that's allowed.
- **Should the guild's storage have a limit for each member?** Rings are kept for good, and each of their rooms keeps up to 200 messages from each member. Only her pace and the server's memory limit that: she can add about 240 MB a day, and once memory is full everyone's changes may be refused. Each rejection also slows later searches a little. The alternative is to forget old talk and old rejections.
- **Should a member's connections be limited?** Here only an address's are. Behind a tunnel everyone has the same address, so one caller there can shut out the rest, and they all share its 50 joins an hour.
- **Does the server's own printout have to be complete?** Here it's a convenience, and the members' news and `SHOW` are the record. A swap isn't printed if the server dies just after saving it, or if nothing is reading the output. The alternative is to save what's been printed and catch up, which could print a swap twice.
- **Should a need that's freed during a search go ahead of that search's rings?** Here it doesn't, so a newer need can get the piece. The alternative is to search again, which delays everyone.

## Rules that must always hold
1. Every piece that I'm offered is my color and material, and at least my size. It's turned sideways only if I allowed that.
2. In a ring, I give exactly one piece of my own and get exactly one.
3. A piece is in at most one open ring, and it's never swapped twice.
4. A swap completes only when everyone in the ring has agreed, and nobody can agree for me.
5. A rejected ring is never proposed again unchanged.
6. Of the needs that could be in a ring, the one that has waited longest gets its ring first, as the lists stood when the search began.
7. Only the people in a ring can see it, talk in it or answer it.

## Other rules
- Waiting is counted for each need, from when it was listed. A rejection doesn't cost it its place.
- Rings are chosen from the lists as they stood when the search began. A listing that's added or freed during a search waits for the next one, however old it is.
- If a listing is dropped while a search is finding it a ring, the search is run again, so that the others in that ring keep their turn. If it happens again in that second search, the rings behind it go ahead.
- A color or a material is one word of up to 32 bytes, such as `sky-blue`. It may be in any script. Words match only if they're spelled alike, apart from capitals, so `navy` isn't `blue`, and `WEISS` isn't `weiß`.
- A size has up to three decimal places, and is at most 100,000 inches each way.
- A piece is handed over whole. If several of a member's pieces would do, her oldest is offered.
- A piece or a need that's in an open ring can't be dropped. A swap takes both off the lists.
- If two identical rings are open, rejecting one leaves the other open.
- A room stays open for talk after its swap, but not after a rejection.
- A member's latest 200 messages in each room are kept, of up to 500 bytes each. Rings and their other news are kept for good.
- News counts as told once she has sent a line after it. A line that she had typed ahead doesn't count. If she just hangs up, she hears it again at her next login.
- `RINGS` lists all of her open rings and her latest 50 of any kind. `SHOW` works for older ones too.
- The guild holds 1,000 members, each with up to 50 pieces and 50 needs.
- A member may try 300 changes a minute, and an address may try to join 50 times an hour.
- Once three quarters of the server's connections are taken, an address that holds 50 gets no more.
- A name is up to 32 ASCII letters, digits and hyphens. A password has at least 8 characters, may contain spaces, and can't be a common one.
- The connection is closed after a line of over 1,024 bytes. Before login, it's also closed after a wrong password, a line that isn't a command, or five silent minutes.
