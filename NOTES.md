# Notes

## Open questions about the spec
- **Can a ribbon slide across a crossing?** Decided: no. Ribbons lie tight against the pole, so a
  crossing stays where it was laid until it's danced backward. A braid that a topologist could
  shake loose, by sliding a third ribbon past a crossing, still has to be unpicked here.
- **What pins a note that has only just been tucked?** Decided: its author's thumb, until their
  ribbon next crosses another. If they let go of the ribbon first, or leave, the note falls.
- **What if there are more players than ribbons?** Decided: there are eight ribbons. Everyone else
  can watch, talk and coax the villagers until one comes free.

## What must always hold
1. A note falls exactly when nothing pins it: never while a crossing lies on it, and at once when
   the last one comes off.
2. Any tangle can be danced out.
3. Nobody reads a secret before it falls, and no secret is lost or falls twice.
4. A step swaps two neighbors, and either adds one crossing or undoes the one that it reverses.
5. Everyone sees the same braid, and the picture shows the real one.
6. The braid and its notes outlast every visit, and a step that was announced survives a crash.
7. Nobody can dance or speak as someone else.
