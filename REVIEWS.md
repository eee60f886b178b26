# Reviews

## 2027-01-08, at d97134d
Two bugs, both seen in the built server with a guild near its full size.

### 1. Harmless corrections can cost a member her turn
**Input.** Have 990 members list the `too-small` shape of slow/full_guild.py, so that a search takes about 6 seconds. Then:
1. Ann sends `HAVE blue cotton 20x20` and `NEED red cotton 9x9`. Wait until the search is over.
2. Within a second, Dee sends `HAVE red cotton 9x9`, and `NEED blue cotton 9x9` twice. Bo sends `HAVE red cotton 9x9` and `NEED blue cotton 9x9`. Cy sends `HAVE blue cotton 9x9` and `NEED red cotton 9x9`.
3. During the first search, Ann resizes her piece to `20x19`, and then Dee resizes her first need to `20x20`.
4. During the second, Ann resizes it to `20x18`, and then Dee resizes her second need to `20x19`.

**Right answer.** Ann and Bo get a ring. Her need is older than Cy's, and each of her corrections left her ring possible until Dee ruled it out. NOTES.md says that such a correction "spoils nothing", and the ticket says "Correcting a size never costs me my place in line".

**What it did.** Ring 1 was Bo's and Cy's, and Ann had none. When Dee dropped those two needs instead, Ann and Bo got their ring.

**Another input with the same result,** seen twice. In the same guild, Ann has blue 9x9 and needs red 9x9, Dee has the reverse, and Ann rejects their ring. Once the search is over, Dee lists two reds of 10x10, and Bo and Cy list as above. During each of the next two searches, Ann makes her need smaller (`9x8`, then `9x7`), and Dee resizes her chosen piece to `9x9`. Ann's corrections change nothing that's handed over, yet Cy got Bo's red. Ann got it when she sent no corrections, and when Dee dropped the pieces instead.

### 2. A burst of listings in a few common fabrics takes minutes to match
**Input.** `fill` of slow/full_guild.py, where each piece is `white cotton WxL cut` and each need is `white cotton WxL turn`, with whole numbers drawn from 5 to 44 for W and 5 to 72 for L. That's nearly 100,000 listings in 10 seconds, within every limit. Then two more members list a swap in fabrics of their own.

**Right answer.** Their ring opens in about half a minute, as README.md gives for such a burst. The script's `mixed-cut` shape opened 15,723 rings in 27 seconds on the same machine.

**What it did.** They waited 484 seconds, while 21,846 rings were opened. With twelve colors, the kth of them 1/k as common as the first, it was 147 seconds for 19,621 rings. With one fabric, whole pieces of 2 to 30 inches and needs of 8 to 44, it was 186 seconds for 9,387. Each is one run, beside other work on four cores. The script's checks on the rings passed, and replies took under 0.1 seconds.

### For the owner to decide
Each of these was seen, and follows the rules as they're written.
- **Correcting a held listing can cost her the swap.** Ann's 18x22 is in a ring with Bo, who needs 10x10. `RESIZE 1 17.5x21` gets `ERR held`, which tells her to reject the ring. She does, and corrects it two seconds later. By then Cy's newer need has Bo's piece. This takes only three members, so it's likelier than either bug.
- **A leftover can be held before she can correct it.** README.md advises agreeing, and then correcting the leftovers. About two seconds after the swap, Ann's 44x26 was in a new ring, and `RESIZE` got `ERR held`. She rejected that ring and corrected the piece, and the ring didn't come back, though 42x24 still had enough.
- **One member can keep two others apart, despite rule 9.** Dee has the oldest need. Each time Ann rejects their ring, Dee adds 0.001 inch to her piece, and it's proposed again. After 12 rejections Ann had ring 13 with Dee, and Bo, who could have swapped with her all along, had none.
- **A member who has used up her day can't reject a ring.** After 2,000 changes, `REJECT` and `AGREE` get `ERR slow`, and her listings stay held.
- **A rejection leaves an identical open ring open,** so she has to reject each one.
- **The printout loses swaps if nobody reads it.** In 300 swaps with long names, one reply took 5 seconds, over 600 writes were dropped with a warning, and the server exited with 101 when it was stopped.
- **Some ordinary colors are refused or don't match.** `robin's-egg` and the Persian for navy, which has a zero-width non-joiner, get `ERR word`. So do `светло-фиолетовый` and `น้ำเงินเข้ม`, at 33 bytes. `KIRMIZI` is listed as `kirmizi`, which isn't `kırmızı`.

### Tried without finding a fault
- About 17,000 random commands by six members, with over 100 kills, against a separate model of the rules. Every reply, list, ring, cut and leftover agreed, over 1,700 rings of two to four.
- The edges of sizes, numbers, messages, passwords, lines and pace, a line cut off by a hang-up, and a stranger's or an outsider's commands.
- Repeated agreements and a correction at once, on a full list. Kills while 20 members were correcting, which lost nothing that was confirmed. Data from the build before `RESIZE`.
- A second server on the folder, a linked folder, one replaced while in use, and each file cut short, damaged or removed. Only a journal that was cut short after a kill lost changes, and that's logged.
