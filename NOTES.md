# Notes

## Open questions
None.

## What must always hold
1. Nothing changes while anyone is watching it.
2. Two dreamers who watch the same thing see the same thing.
3. Whatever we all see at one moment obeys every law of the dream.
4. What nobody watches is chosen afresh at the next glance, and may be anything that the laws allow.
5. Every dream has a way out, and those of us who are here can take it.
6. The door never opens by luck, and nobody leaves a dream except through the open door.
7. A doll that I take back can be dropped again, and nobody's arrival costs us a doll.
8. The dreamers and the dolls are always enough for the way out, and the house lends no more than the greatest shortfall that this dream has had.
9. The notebook has everything that we've seen together in this dream, and nothing else.
10. Until the dream ends, nothing said about the notebook or a guess depends on anything that none of us has seen.
11. No standing guess contradicts the notebook, and a guess that the laws make right is never broken.
12. One `go` takes me to any room of the dream, by a shortest way through its archways.
13. My walk moves nobody else, and no doll.
14. We lose our dream, its notebook and its dolls only by going through the door, by the last of us typing `quit`, or when the server stops.
15. Once I've joined, no line is so long that it throws me out, and no part of one that's too long is ever carried out.

## Other rules
These add to what SPEC.md and README.md say.

### Dreams and dolls
- The first dream has six rooms and takes three watchers. Later ones have nine rooms, and take four, four, five and then always six. Each of those watchers is in a different room, and one of them is at the door.
- Dreamers arrive in the hall with their eyes open, and nothing there is tied to the door. The white door is the only one that leads anywhere, and archways never change.
- Dolls are lent as a dream begins, and again when a departure leaves the remaining dreamers and the dolls already lent too few. None carries over to another dream. A first dream begins with its first dreamer, so it always has two.
- `who` and a dream's opening give the dolls to spare, which are those lent less those in rooms. With none to spare, `drop` says to take one back only if the house has lent any.

### Walking
- A walk is one command, however long. The walker lets go of their room before seeing the one where they arrive, and the rooms between aren't drawn or noted. Of several equally short ways, they leave each room by the first of north, east, south and west that lies on one.
- Each of the others along a walk reads one line, even with closed eyes. It names where the walker is going, or in the last room, the one just before.
- Naming your own room gets "You're there already.", and one that only other dreams have gets "This dream has no such room." Like a step into a wall, neither changes anything, or is told to anyone else.
- Only a room can follow `go to` or `go to the`, so `go to north` and `go to the door` aren't understood. Nor is `go the library`.

### The notebook
- Its commands change nothing else in the house, nor what a seed will show.
- A pair of sights has one count, whichever way round it's read and however many were watching. The carving is noted once anyone has seen the door shut, which doesn't count as seeing the sights that it asks for.
- It gives rooms, things and states in alphabetical order, and guesses by number. They're numbered from 1 in each dream, no number is used twice, and a refused guess takes none.
- A guess gets the first refusal that applies: it names a sight that hasn't been seen in this dream, both are in one room, a noted pair contradicts it, it stands already (whoever made it, and in either order of its states), or twenty stand. The state after `or` names a sight too, and the same state twice counts once. Words that name no sight, such as a second `or`, are refused as an unseen sight is.
- A guess without `means`, or `forget` without just one whole number, isn't understood. Any whole number that isn't standing, however large, gets "There's no such guess."
- Everyone is told of a broken guess after the usual messages of the move or arrival that broke it.
- A guess gets its verdict at the door even if its maker has left. It's right just when the dream's laws allow no exception, including the laws that have nothing to do with the door.

### Connections
- A dreamer leaves as their `quit` is carried out, and is the last if no other dreamer is there at that moment. Their name is free once their last replies have been sent.
- The fifteen minutes of silence run from when the server last read a line, even at the name prompt or while output is waiting. An empty line counts, and an unfinished one doesn't.
- A player's lines, their name included, are carried out at 10 a second. Up to 15 unused turns are saved for a burst, and a new connection starts with none. A line counts once more for each 64 bytes in it.
- A dreamer's line that's too long is refused once, when it ends, and then counts as a line of 512 bytes. Only they are told, and until then they hear all that goes on.
- A line with control characters isn't understood.
- A player who falls 1 MB behind, or reads nothing for a minute while output is waiting, is disconnected.
