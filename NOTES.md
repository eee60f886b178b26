# Notes

## Open questions
- **When is a ring "unchanged"?** Here it's when the same people would hand the same people pieces of the same color, material and size. So listing a piece or a need again doesn't bring a rejected ring back, and neither does a second piece just like the first. A rejection lasts forever, even one made by mistake.
- **How short is a "short" ring?** Here it has two to four people.
- **Should a ring expire?** The spec gives no deadline, so there's none. If someone never answers, anyone else in the ring can reject it.
- **Who counts as a member?** Here it's anyone who can reach the server and joins with a name and a password.

## Rules that must always hold
1. Every piece that I'm offered is my color and material, and at least my size. It's turned sideways only if I allowed that.
2. In a ring, I give exactly one piece of my own and get exactly one.
3. A piece is in at most one open ring, and it's never swapped twice.
4. A swap completes only when everyone in the ring has agreed, and nobody can agree for me.
5. A rejected ring is never proposed again unchanged.
6. If there's a ring for my need, it isn't passed over for a need that was listed later.
7. Only the people in a ring can see it, talk in it or answer it.
