# Notes

## Open questions about the spec
None.

## What must always hold

**The braid**
1. A step swaps two neighbors, and either adds one crossing or undoes the one that it reverses.
2. Any tangle can be danced out.
3. Everyone sees the same braid, and the picture and the counts in `notes` show the real one. The
   marked crossings are exactly those that pin the traced note now, so over all pages they number what
   `notes` says.
4. The braid and its notes outlast every visit, and a step that was announced survives a crash.

**Secrets**

5. A note falls exactly when nothing pins it: never while a crossing lies on it, and at once when the
   last one comes off. No secret is lost or falls twice.
6. Nobody learns anything of a secret's words before it falls. So only its author's name finds an
   unread note, whoever asks.
7. An author's name finds every note of theirs that's unread or among the last 200 to fall. `find`
   shows a note once at most, and just as `notes` would show it now, or as it was read aloud.

**Commands**

8. Nobody can dance or speak as someone else, even by a figure. On a terminal of 80 columns or more, no
   row begins with words that a player said or tucked.
9. A refused line or a `find` changes nothing. It drops no note, and leaves its player's trace as it was.
10. A figure leaves the braid, the notes and their helpers just as asking for its taken steps one by one
    would. It adds at most one crossing, as the last step taken.
11. Nothing else happens between a figure's steps. After a crash, all that it took are there, or none.

**What's sent**

12. Wrapping loses, adds and reorders none of a player's characters, apart from the spaces at a break.
13. No line of a picture, of `help` or of the welcome is wider than 79 columns, and each corner on a page
    has its number there exactly once.

**Connections**

14. A connection whose other end no longer answers is let go within three minutes. An outage of half a
    minute costs nothing, a listener may stay for good, and giving a player's name never pushes them out.
15. Whole lines that have reached the server do the same to the pole whether or not their sender stays
    for the replies, up to 100 lines after a reply has failed.

## Other rules

### Ribbons and steps
- There are eight ribbons. Everyone else can watch, talk and coax the villagers until one comes free.
- Ribbons lie tight against the pole, so a crossing stays where it was laid until it's danced
  backward. No ribbon slides past a crossing.
- A step needs no consent from the neighbor who is passed. So anyone may bury a fresh note and free
  it before its author dances, by asking a villager to pass and come back.
- Nobody else can undo a crossing of two players' ribbons, so two neighbors who stay awake may guard a
  note for good.
- A player who hasn't danced, tucked, asked, called or spoken for ten minutes dozes off, and their
  ribbon goes back to its villager. Looking, tracing and finding don't count.
- The pole holds 200 notes and 1,000 crossings. Once it has that many crossings, the only steps
  allowed are those that undo one or bury a note that's already tucked.

### Notes and thumbs
- A fresh note is held by its author's thumb, until their ribbon next crosses another. A thumb holds one
  note at a time. The note falls if they let go of the ribbon first or leave, as everyone does when the
  server stops or crashes.
- Paper wedges ribbons apart. A step across a note that a thumb holds always buries it, even if it
  would otherwise have undone a crossing. The counts in `notes` are of crossings, and leave out the
  steps that such a thumb adds.
- Everyone can see who hid a note. Its author can't read it again, or take it back, except by dancing.
- A note's helpers are all who undid a crossing that pinned it, even a twist of their own. A
  villager who was asked is thanked along with the asker. Past 100, the earliest are "many others".
- Villagers dance unasked only to hide three rumors, when the pole has no notes and the green is
  empty. They have twelve, which then repeat. They chatter when the green has been quiet.

### Names and commands
- A name is 2 to 16 ASCII letters or digits, beginning with a letter, and is unique among those
  present whatever its case. Villagers' names, colors and a few of the game's words are reserved. A
  newcomer has five minutes from connecting to give one.
- Capitals make no difference to a command's words. What a player says or tucks keeps its case.
- For `take` and `drop`, `a` means any ribbon if the line ends in `ribbon` and `the` doesn't come
  straight before it. Otherwise it's the letter. So `TAKE A RIBBON` is any spare one, `drop a ribbon` is
  whichever is held, and `take A` and `take the a ribbon` are the amber one.
- `quit` takes no other words. `drop` takes none, or words that `take` would accept, so long as they
  don't name a ribbon other than the player's own. Anything else gets `Try it like this: quit` or
  `Try it like this: drop`. A well-formed `drop` from someone with no ribbon is told that they have none.

### Figures
- A call with no steps, more than 20, or an empty or malformed one gets
  `Try it like this: call C over B, B over C`. If `ask` would refuse its first step, or only put it to
  another player, the line does just what that `ask` would.
- Otherwise everyone hears `Bob calls a figure.`, and then each step as for `ask`, without the line
  that asks a villager. The green hears nothing of a step that's refused.
- After a figure, its caller alone gets their `look`, unless the last step taken freed a note, then
  any refusal, and then `The figure stopped after 2 of 3 steps.` if some weren't taken. Like any
  `look`, it comes after all the news so far, and shows what others have done since the figure.

### The picture and tracing
- A line's margin begins at column 36, and takes as many whole entries as fit, each with its comma. The
  rest run on in order below, skipping a line where a name leaves no space before the margin, and on
  added lines if need be.
- A player traces one note at a time, until it falls, they leave or they type `trace off`, which always
  replies `You stop tracing.` Nobody else sees or hears of it.
- A note's number is digits, however many, with or without a `#` straight before them. One above zero
  that isn't an unread note's gets `There's no note #9 on the pole.` Anything else, even `+3`, gets
  `Try it like this: trace 3`.
- Each page of a tracer's `look` ends with the note's line from `notes`, below all of the margin, even
  if only a thumb holds it. The sky above the last page doesn't. A crossing behind the pole is marked at
  both edges.

### Finding
- `find` takes one word, which is anything without an ASCII space. With none or several, the reply is
  `Try it like this: find turnips`. It needs no ribbon, and nobody else hears of it.
- `find` ignores ASCII capitals alone. A word counts where no ASCII letter or digit comes straight
  before or after it. One that wrapping has cut counts as its pieces, and not as the whole.
- A note's number, the stars, the quotation marks around it and the thanks aren't searched. Stars and
  quotation marks that its author typed are.
- `find` replies with the lines from `notes` in their usual order, and then the readings in the order
  they fell, with an empty line before each reading that doesn't begin the reply. With nothing to
  show, it's `No note fits that.`
- A pole that was saved when only 20 readings were kept has just those, until more notes fall.

### Wrapping
- Only speech and the quoted line of a reading are wrapped, even one that was saved unwrapped, and
  nothing else comes between their rows. Later rows of speech begin with four spaces, and those of a
  reading with `***` and four spaces.
- Each row takes as many whole words as fit, and the spaces at a break are left out. Only ASCII
  spaces part words, and a reading's quotation marks count as part of its first and last words.
- A word that's too long for a row of its own begins where it stands, and is cut between characters
  (code points) at the end of each row.

### Connections
- A line is at most 500 bytes of UTF-8, with no control characters. One that's too long is refused once,
  when it ends, and no part of it is a command. In place of a name, it ends the connection at once.
- After a burst of 30, a connection's lines are slowed to five a second, whatever is in them. A call is
  one line.
- An unfinished line never holds up its sender's news. A connection that falls 1,000 announcements
  behind is told that it missed some.
- A client that stops reading is let go like a dead one, once it has had no room for anything more for
  70 seconds. The server can't tell the two apart in time.
- A reply has failed once the system refuses it, or reports the connection as reset or timed out. That
  can be a reply or two after its player hung up. Every line counts toward the 100, even a blank one or
  a name. Nothing more is sent, and the player leaves as soon as no whole line is waiting.
