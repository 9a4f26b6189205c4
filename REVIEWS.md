# Reviews

## 2027-01-06, at 93879f1: no bug found

Tried on the built server:
- 12,000 random moves by four players, with kills and restarts, against a separate model of the rules.
  `notes`, `gossip` with its thanks, `find` and the number of traced marks agreed at every check.
- `find` on notes that look like the game's own wording, on typed quotation marks, on words at the edge
  of a row or cut by it, and on text that isn't ASCII.
- Lines of 500, 501 and 100,000 bytes, bad UTF-8, control and direction characters, huge numbers, odd
  names, and remarks that look like commands.
- Twelve players acting at once, a 257th connection, hanging up in the middle of a line, and, in real
  time, dozing off and the five minutes to give a name.
- A full pole, with 200 notes and 1,001 crossings. Its views took about 1 ms, and it reopened in 13 ms.
- A lone visitor unpicking six batches of rumors from the picture alone, and README.md's example.
- The data folder through a link, opened twice, replaced while in use, and with its files cut short or
  missing. The server kept everything, or refused to start or to save. The one exception was a journal
  whose last record I cut after a kill. That change was dropped, with a line in the log.

Not tried: a full disk, and a pole saved by an older build.

### For the owner to decide
These follow the written rules, but could hurt or puzzle a player.
1. **A note can vanish before its author is back.** `gossip` keeps 20 readings, and one line can free
   more. I buried 24 notes, two under each of 12 crossings, and freed them with one `call`. Those who
   were there heard all 24, but four could never be seen in `gossip`. `find` with such an author's name
   gets `No note fits that.`, as if they had hidden nothing. Should more be kept, or the reply say how
   far back it looked?
2. **`find` doesn't search an unread note's words.** After `tuck real` and `over right`, `find real`
   gets `No note fits that.` This is the open question in NOTES.md. I'd keep it so, since anyone could
   otherwise test guesses at a secret.
3. **An unfinished line of over 500 bytes holds up its sender's news.** A player sent `say` and 900
   letters with no line ending, and was sent nothing for the next 11 minutes, not even that they had
   dozed off and their note had fallen. A short unfinished line holds nothing up. A client that sends
   whole lines never meets this.

I also saw these three, which the owner has already accepted:
- Bob reads Ann's fresh note before she dances, by typing `ask B over A` twice.
- Nobody else can undo a crossing of two players' ribbons while they hold them.
- Once Ann has left, a stranger can tuck a note as `ANN`. `find Ann` now lists it among her own.

## 2027-01-06, at 1b7ba63: no bug found in a second review

This looked where the review above didn't. Tried on the built server:
- **Older saves.** 36 poles saved by builds of 3c02b23, df85db8 and fdfffce, two of them from before
  wrapping, with long secrets full of quotation marks, stars and padding. `notes`, `gossip`, `look` and
  `find` gave just what they give after the same play on today's build.
- **A full or failing disk,** by a limit on file size and by 18 patterns of injected write and sync
  errors. Every announced step was kept, and none that got `nothing happened`. While no write worked,
  players could still arrive, talk and use `notes`, and the server could start. A departure that drops a
  note waited until there was room.
- **Stopping while busy.** 240 kills and 60 shutdowns amid 130,000 steps, and 100 more kills just after
  starting. No announced step was lost, and no figure of 20 steps was kept in part.
- **The picture.** 4,180 pages, over 5,124 random figures, read back and compared with a separate model:
  each crossing's page, row, ribbons and top letter, the corners and their numbers, which crossings
  are marked, and where `YOU` stands. Also eight dancers with the longest names.
- **Slow readers,** during 11,250 long remarks. A prompt reader heard them all in order, and one who
  paused was told of the gap. One who never read was cut off after a minute, and their note fell.
- **Odd clients.** A line sent a byte at a time with news in between, a 500-byte line split between CR
  and LF, pasting and hanging up, a connection that goes dead, joined emoji, names such as `to` and
  `ribbon`, and names and lines that look like HTTP, such as `POST` and `TRACE 1`.

Not tried: a file system that's really full, a real power cut, and backups.

### For the owner to decide
None of these breaks a written rule. The three points above are still open too.
1. **A player whose network drops can't use their own name for about 17 minutes.** Ann typed `take A`
   and `tuck lost wifi`, and then her end ignored every packet. Each time she connected again, she got
   `That name already means someone or something here.` Her old self kept the ribbon until it dozed off
   at 11 minutes, which spilled the note, and wandered off at 17. Another name works meanwhile. Should a
   dead connection be let go sooner?
2. **Hanging up after a long paste can spill a secret that the paste would have buried.** Di sent
   `take`, `tuck paste`, 35 lines of `who` and `over right`, and closed at once without reading. The step,
   which came after the burst of 30, was never taken, and the note was read aloud. It was buried when
   the paste was short, or when the client waited for its replies.
3. **The picture can be wider than 80 columns.** With a note under all eight thumbs, the numbers in the
   margin make a line of 129 columns, which such a terminal breaks. The line for `take` in `help` has 81.
   Neither has a player's words, so nothing can be forged this way.
