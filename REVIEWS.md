# Reviews

## 2027-01-08, at d97134d
Two bugs, both seen in the built server with a guild near its full size.

### 1. Harmless corrections can cost a member her turn
**Input.** Have 990 members list the `too-small` shape of slow/full_guild.py, so that a search takes about 6 seconds. Then:
1. Ann sends `HAVE blue cotton 20x20` and `NEED red cotton 9x9`. Wait until the search is over.
2. Within a second, Dee sends `HAVE red cotton 9x9`, and `NEED blue cotton 9x9` twice. Bo sends `HAVE red cotton 9x9` and `NEED blue cotton 9x9`. Cy sends `HAVE blue cotton 9x9` and `NEED red cotton 9x9`.
3. During the first search, Ann resizes her piece to `20x19`, and then Dee resizes her first need to `20x20`.
4. During the second, Ann resizes it to `20x18`, and then Dee resizes her second need to `20x19`.

**Right answer.** Ann and Bo get a ring. Her need is older than Cy's, and each of her corrections left her ring possible until Dee ruled it out. NOTES.md says that such a correction "spoils nothing", and the ticket says "Correcting a size never costs me my place in line".

**What it did.** Ring 1 was Bo's and Cy's, and Ann had none. When Dee dropped those two needs instead, Ann and Bo got their ring.

**Another input with the same result,** seen twice. In the same guild, Ann has blue 9x9 and needs red 9x9, Dee has the reverse, and Ann rejects their ring. Once the search is over, Dee lists two reds of 10x10, and Bo and Cy list as above. During each of the next two searches, Ann makes her need smaller (`9x8`, then `9x7`), and Dee resizes her chosen piece to `9x9`. Ann's corrections change nothing that's handed over, yet Cy got Bo's red. Ann got it when she sent no corrections, and when Dee dropped the pieces instead.

### 2. A burst of listings in a few common fabrics takes minutes to match
**Input.** `fill` of slow/full_guild.py, where each piece is `white cotton WxL cut` and each need is `white cotton WxL turn`, with whole numbers drawn from 5 to 44 for W and 5 to 72 for L. That's nearly 100,000 listings in 10 seconds, within every limit. Then two more members list a swap in fabrics of their own.

**Right answer.** Their ring opens in about half a minute, as README.md gives for such a burst. The script's `mixed-cut` shape opened 15,723 rings in 27 seconds on the same machine.

**What it did.** They waited 484 seconds, while 21,846 rings were opened. With twelve colors, the kth of them 1/k as common as the first, it was 147 seconds for 19,621 rings. With one fabric, whole pieces of 2 to 30 inches and needs of 8 to 44, it was 186 seconds for 9,387. Each is one run, beside other work on four cores. The script's checks on the rings passed, and replies took under 0.1 seconds.

### For the owner to decide
Each of these was seen, and follows the rules as they're written.
- **Correcting a held listing can cost her the swap.** Ann's 18x22 is in a ring with Bo, who needs 10x10. `RESIZE 1 17.5x21` gets `ERR held`, which tells her to reject the ring. She does, and corrects it two seconds later. By then Cy's newer need has Bo's piece. This takes only three members, so it's likelier than either bug.
- **A leftover can be held before she can correct it.** README.md advises agreeing, and then correcting the leftovers. About two seconds after the swap, Ann's 44x26 was in a new ring, and `RESIZE` got `ERR held`. She rejected that ring and corrected the piece, and the ring didn't come back, though 42x24 still had enough.
- **One member can keep two others apart, despite rule 9.** Dee has the oldest need. Each time Ann rejects their ring, Dee adds 0.001 inch to her piece, and it's proposed again. After 12 rejections Ann had ring 13 with Dee, and Bo, who could have swapped with her all along, had none.
- **A member who has used up her day can't reject a ring.** After 2,000 changes, `REJECT` and `AGREE` get `ERR slow`, and her listings stay held.
- **A rejection leaves an identical open ring open,** so she has to reject each one.
- **The printout loses swaps if nobody reads it.** In 300 swaps with long names, one reply took 5 seconds, over 600 writes were dropped with a warning, and the server exited with 101 when it was stopped.
- **Some ordinary colors are refused or don't match.** `robin's-egg` and the Persian for navy, which has a zero-width non-joiner, get `ERR word`. So do `светло-фиолетовый` and `น้ำเงินเข้ม`, at 33 bytes. `KIRMIZI` is listed as `kirmizi`, which isn't `kırmızı`.

### Tried without finding a fault
- About 17,000 random commands by six members, with over 100 kills, against a separate model of the rules. Every reply, list, ring, cut and leftover agreed, over 1,700 rings of two to four.
- The edges of sizes, numbers, messages, passwords, lines and pace, a line cut off by a hang-up, and a stranger's or an outsider's commands.
- Repeated agreements and a correction at once, on a full list. Kills while 20 members were correcting, which lost nothing that was confirmed. Data from the build before `RESIZE`.
- A second server on the folder, a linked folder, one replaced while in use, and each file cut short, damaged or removed. Only a journal that was cut short after a kill lost changes, and that's logged.

## 2027-01-08, at 5f0460b
This looked where the review above didn't: memory limits, a failing disk, logins, news and absent members. It found one more bug, seen in the built server. The code is the same, so the two above still stand.

### 3. Rejections can stop all matching while every change still gets `OK`
**Input.** Start with `STET_MEMORY=112M`, the least that README.md allows. Make 20 groups of four, with names, colors and materials of 32 bytes, and a material for each group. Each member lists 50 pieces of her own color, from `10x9` to `59x9`, and 25 needs for a `5x5` of the next member's. One member of each group rejects every ring, as her pace allows, until no more come. That took 550 rejections each, in about two minutes. Then Ann sends `HAVE a a 1x1` and `NEED b b 1x1`, and Bo sends the reverse.

**Right answer.** Ann and Bo get their ring, since "No member can keep the others from being matched" (rule 9). README.md does say that searches borrow memory, and to allow more for rings. But it says that a full server refuses changes, and nowhere that matching stops. The data took only 42 MB, half of where refusals begin.

**What it did.** All four listings got `OK`, and no ring came in the five minutes that I waited. Members were told nothing. Once a second, the log said `a round of matching failed, and will be tried again: "the work ran out of memory"`. After a restart with the same limit, their ring opened in about a second. Seen twice.

**Other inputs with the same result.**
- With `STET_MEMORY=256M`, 200 such groups and short words, it stopped after about 45,000 rejections, with under 80 MB of data. Seen three times.
- With 112 MB and one group, with 40 needs each, one member's 13,720 rejections did it. After 13,840, a restart no longer helped, though `STET_MEMORY=1G` did. That's seven days of her allowance. I restarted the server whenever she was slowed, in place of waiting.

### For the owner to decide
Each of these was seen, and follows the rules as they're written.
- **A member who never comes back can keep two others apart.** Dee lists ten sizes of red and a need for blue, and leaves. Bo then lists a red and a need for blue, and Ann ten sizes of blue and a need for red. Ann had to reject 100 rings with Dee before she got one with Bo. Nobody else can take Dee's listings off.
- **Someone at her address can keep a member from logging in,** and behind a tunnel that's everyone. With five wrong passwords a second at her name, her right one got `ERR busy` 19 times in 21. Another member got in.
- **Refused joins use up the address's hour.** After 50 tries with a short password, a newcomer's good `JOIN` got `ERR slow`.
- **`JOIN Mary Ann flying geese` joins as `mary`,** and `Ann` becomes part of her password, which she can't change. A password that's the same as the name is accepted too.
- **News that she never read can count as told.** A client that had stopped reading sent a blank line after a message came, and hung up. Her next login had no news of it.
- **Some ordinary text is refused:** `9×9`, a sixteenth as in `2.0625x9`, a tab after the command, and a Hebrew message with a right-to-left mark. Telnet's option bytes or a byte order mark ahead of `LOGIN` get `ERR unknown`, and the connection is closed.

### Tried without finding a fault
- A full guild in 256 MB, with the longest names and words: 15,067 rings, all agreed, then a kill and 1,000 logins at once. With short words, a full guild still matched after 43,200 rejections.
- Writes that fail, by a limit on file size, during a last `AGREE`, a `JOIN` and a ring's opening. Nothing was half saved, and it recovered without a restart.
- A stop partway through opening 5,000 rings of four, and then five more stops and kills. All 400 members heard of exactly their own rings. A backlog of 10,000 messages came whole, with no repeats.
- One member with 2,000 connections that never read their `SHOW`, or 300 that flood blank lines. Others still logged in, and got a ring in a second.
- News after 16 silent minutes, half a `DROP` left for five, commands piped in and half closed, an HTTP request, and passwords with colons, control characters, accents or 990 bytes.
