# Notes

## Open questions
- **May the door open by luck?** The spec has players *force* it open. If it were drawn at random like everything else, anyone could stand there and blink. So a glance finds it shut whenever the laws allow that.
- **What if there aren't enough friends?** The spec doesn't say. The house lends dolls, which watch a room as a friend would, and only as many as make up the shortfall.
- **Who goes through the door?** Everyone does, as soon as one dreamer steps through, so that the friends who held it open aren't left behind.

## What must always hold
1. Nothing changes while anyone is watching it.
2. Two dreamers who watch the same thing see the same thing.
3. Whatever we all see at one moment obeys every law of the dream.
4. What nobody watches is chosen afresh at the next glance, and may be anything that the laws allow.
5. Every dream has a way out, and those of us who are here can take it.
6. The door never opens by luck, and nobody leaves a dream except through the open door.
