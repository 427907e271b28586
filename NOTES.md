# Notes

## Open questions
- **May the door open by luck?** The spec has players *force* it open. If it were drawn at random like everything else, anyone could stand there and blink. So a glance finds it shut whenever the laws allow that.
- **What if there aren't enough friends?** The spec doesn't say. The house lends dolls, which watch a room as a friend would, and only as many as make up the shortfall.
- **Who goes through the door?** Everyone does, as soon as one dreamer steps through, so that the friends who held it open aren't left behind.
- **Should a dreamer who doesn't help still count as a pair of eyes?** They do, so each one who idles in the hall costs the others a doll, and one is enough to leave a lone player without a way out. While the house has more eyes than it needs, a doll that's taken can't be dropped again, although the refusal says to take one back. The house could count only those who have moved lately, or always lend a doll for each post.
- **Should one person be able to spoil the house?** With no passwords they can: by watching the door's room, taking the dolls, or filling the connections, even without giving a name. The pace is for each connection, so a full house can send everyone about 200 KB a second, and a player on a slower link is dropped. Lines that are sent ahead count as they're read, so 50,000 empty ones hold a room for over an hour. A cure would take a limit for each address, a password or a way to vote someone out.

## What must always hold
1. Nothing changes while anyone is watching it.
2. Two dreamers who watch the same thing see the same thing.
3. Whatever we all see at one moment obeys every law of the dream.
4. What nobody watches is chosen afresh at the next glance, and may be anything that the laws allow.
5. Every dream has a way out, and those of us who are here can take it.
6. The door never opens by luck, and nobody leaves a dream except through the open door.

## Other rules
- There's one house for everyone, with no passwords. Anyone may hold a room or take a doll, so a player who wants to can stall the rest.
- Dreamers arrive in the hall with their eyes open. Nothing there is tied to the door.
- A dreamer who walks lets go of one room before seeing the next. They may walk with their eyes closed.
- Every thing has four states. The white door is the only one that leads anywhere, and archways never change.
- The first dream has six rooms and takes three watchers. Later ones have nine rooms, and take four, four, five and then always six.
- Dolls belong to everyone. One that has been dropped stays when more friends arrive, until it's taken or the dream ends. A room holds one.
- When the last dreamer leaves, the house starts again with a new first dream.
- A name is 1 to 16 letters from A to Z, and case doesn't matter.
- Fifteen minutes without a line ends a connection, so that an absent player can't hold a room forever. An empty line counts, and an unfinished one doesn't. The time runs from when the server last read a line, even while output is waiting.
- The house holds 200 connections. A line over 512 bytes ends its connection, and one with control characters isn't understood.
- A player's lines, their name included, are carried out at 10 a second. Up to 15 unused turns are saved for a burst, and a new connection starts with none. A line counts once more for each 64 bytes in it.
- A player who falls 1 MB behind, or reads nothing for a minute while output is waiting, is disconnected.
