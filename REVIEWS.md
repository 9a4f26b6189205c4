# Reviews

## 2027-01-06, at 93879f1: no bug found

Tried on the built server:
- 12,000 random moves by four players, with kills and restarts, against a separate model of the rules.
  `notes`, `gossip` with its thanks, `find` and the number of traced marks agreed at every check.
- `find` on notes that look like the game's own wording, on typed quotation marks, on words at the edge
  of a row or cut by it, and on text that isn't ASCII.
- Lines of 500, 501 and 100,000 bytes, bad UTF-8, control and direction characters, huge numbers, odd
  names, and remarks that look like commands.
- Twelve players acting at once, a 257th connection, hanging up in the middle of a line, and, in real
  time, dozing off and the five minutes to give a name.
- A full pole, with 200 notes and 1,001 crossings. Its views took about 1 ms, and it reopened in 13 ms.
- A lone visitor unpicking six batches of rumors from the picture alone, and README.md's example.
- The data folder through a link, opened twice, replaced while in use, and with its files cut short or
  missing. The server kept everything, or refused to start or to save. The one exception was a journal
  whose last record I cut after a kill. That change was dropped, with a line in the log.

Not tried: a full disk, and a pole saved by an older build.

### For the owner to decide
These follow the written rules, but could hurt or puzzle a player.
1. **A note can vanish before its author is back.** `gossip` keeps 20 readings, and one line can free
   more. I buried 24 notes, two under each of 12 crossings, and freed them with one `call`. Those who
   were there heard all 24, but four could never be seen in `gossip`. `find` with such an author's name
   gets `No note fits that.`, as if they had hidden nothing. Should more be kept, or the reply say how
   far back it looked?
2. **`find` doesn't search an unread note's words.** After `tuck real` and `over right`, `find real`
   gets `No note fits that.` This is the open question in NOTES.md. I'd keep it so, since anyone could
   otherwise test guesses at a secret.
3. **An unfinished line of over 500 bytes holds up its sender's news.** A player sent `say` and 900
   letters with no line ending, and was sent nothing for the next 11 minutes, not even that they had
   dozed off and their note had fallen. A short unfinished line holds nothing up. A client that sends
   whole lines never meets this.

I also saw these three, which the owner has already accepted:
- Bob reads Ann's fresh note before she dances, by typing `ask B over A` twice.
- Nobody else can undo a crossing of two players' ribbons while they hold them.
- Once Ann has left, a stranger can tuck a note as `ANN`. `find Ann` now lists it among her own.
