# Notes

## Open questions
None.

## What must always hold
1. Nothing changes while anyone is watching it.
2. Two dreamers who watch the same thing see the same thing.
3. Whatever we all see at one moment obeys every law of the dream.
4. What nobody watches is chosen afresh at the next glance, and may be anything that the laws allow.
5. Every dream has a way out, and those of us who are here can take it.
6. The door never opens by luck, and nobody leaves a dream except through the open door.
7. A doll that I take back can be dropped again, and nobody's arrival costs us a doll.
8. The dreamers and the dolls are always enough for the way out, and the house lends no more than the greatest shortfall that this dream has had.
9. The notebook has everything that we've seen together in this dream, and nothing else.
10. Until the dream ends, nothing said about the notebook or a guess depends on anything that none of us has seen.
11. No standing guess contradicts the notebook, and a guess that the laws make right is never broken.
12. One `go` takes me to any room of the dream, by a shortest way through its archways.
13. My walk moves nobody else, and no doll.
14. We lose our dream, its notebook and its dolls only by going through the door, by the last of us typing `quit`, or when the server stops.
15. Once I've joined, no line is so long that it throws me out, and no part of one that's too long is ever carried out.

## Other rules
- There's one house for everyone, with no passwords or votes. One person may spoil it, in the ways that README.md lists.
- A glance finds the door shut whenever the laws allow that.
- Everyone goes through the door together, as soon as one dreamer steps through.
- Dreamers arrive in the hall with their eyes open. Nothing there is tied to the door.
- A dreamer who walks lets go of their room before seeing the one where they arrive, with their eyes open or closed as they set out. They see nothing of the rooms between, so those aren't drawn or noted, and break no guess.
- Of several equally short ways, a walk leaves each room by the first of north, east, south and west that lies on one. It's one command, however long.
- Each of the others along a walk reads one line, even with closed eyes. It names where the walker is going, or in the last room, the one just before.
- Naming your own room gets "You're there already.", and one that only other dreams have gets "This dream has no such room." Neither changes anything, or is told to anyone else.
- Only a room can follow `go to` or `go to the`, so `go to north` and `go to the door` aren't understood. Nor is `go the library`.
- Every thing has four states. The white door is the only one that leads anywhere, and archways never change.
- The first dream has six rooms and takes three watchers. Later ones have nine rooms, and take four, four, five and then always six.
- When a dream begins, the house lends a doll for each missing dreamer. Whoever is there counts as a pair of eyes, whether or not they help. A first dream begins when its first dreamer arrives, so it always has two dolls.
- A doll stays lent until the dream ends. When someone leaves, the house lends another only if the remaining dreamers and the dolls already lent are too few. None carries over through the door, or into a house that starts again.
- A newcomer counts as one of the remaining dreamers when someone else leaves, even if they only idle.
- Dolls belong to everyone. One that has been dropped stays until it's taken or the dream ends. A room holds one.
- The dolls to spare are those lent, less those in rooms, and `who` and a dream's opening give that number. With none to spare, `drop` says to take one back only if the house has lent any.
- When the last dreamer types `quit`, the house starts again with a new first dream. If they go in any other way, it keeps the dream, with its notebook, its guesses' numbering and its dolls, and a dropped doll goes on watching. Whoever joins next, under any name, arrives in its hall as any newcomer does.
- A dreamer leaves as their `quit` is carried out, and is the last if no other dreamer is there at that moment. Their name is free once their last replies have been sent.
- Each dream has one notebook. It outlasts anyone's departure, and starts blank through the door or when the house starts again. Its commands work anywhere, even with closed eyes, and change nothing else in the house, nor what a seed will show.
- Whenever an unwatched room comes into sight, its sights are noted, and each is counted once with each sight in every other watched room, however many watch it. A pair has one count, whichever way round it's read.
- The carving is noted once anyone has seen the door shut. Reading it doesn't count as seeing the sights that it asks for.
- The notebook gives rooms, things and states in alphabetical order, and guesses by number. They're numbered from 1 in each dream, no number is used twice, and a refused guess takes none.
- A guess gets the first refusal that applies: it names a sight that hasn't been seen in this dream, both are in one room, a noted pair contradicts it, it stands already (whoever made it, and in either order of its states), or twenty stand.
- The state after `or` names a sight too, so it has to have been seen. The same state twice counts once. Words that name no sight, such as a second `or`, are refused as an unseen sight is.
- A guess without `means`, or `forget` without just one whole number, isn't understood. Any whole number that isn't standing, however large, gets "There's no such guess."
- A guess is struck out as soon as a pair contradicts it. Everyone is told after the usual messages of that move or arrival.
- Through the door, each standing guess gets a verdict, even if its maker has left. It's right just when the dream's laws allow no exception, including the laws that have nothing to do with the door.
- A name is 1 to 16 letters from A to Z, and case doesn't matter.
- Fifteen minutes without a line ends a connection, so that an absent player can't hold a room forever. An empty line counts, and an unfinished one doesn't. The time runs from when the server last read a line, even while output is waiting.
- The house holds 200 connections if the server has a memory limit of 800 MiB and 320 file descriptors, and fewer with less.
- An Internet address (for IPv6, a /48) is turned away if it holds half of the places once three quarters are taken, or eight places once seven eighths are. Addresses of this machine or a private network have no limit.
- A line with control characters isn't understood.
- A dreamer's line of over 512 bytes, without its ending, is refused once, when it ends. Only they are told, and until then they hear all that goes on. It counts as 512 bytes for the pace, and as any line does for the fifteen minutes. At the name prompt, such a line ends the connection.
- A player's lines, their name included, are carried out at 10 a second. Up to 15 unused turns are saved for a burst, and a new connection starts with none. A line counts once more for each 64 bytes in it.
- A player who falls 1 MB behind, or reads nothing for a minute while output is waiting, is disconnected.
