# The House Nobody Watches

This is a game for one player or many, set in a shared dream house. Its clocks, doors and
furnishings change whenever nobody is looking, within laws that the dreamers must discover. Each
thing has four states, and hidden laws tie it to things in other rooms, so that holding one still
with your eyes can hold another from afar. Somewhere there's a white door, which stays shut for as
long as it can. You watch the right rooms until it has no choice, and step through into a new dream.

## Playing

The game is a TCP server, which any line-by-line client can reach. Build it and start it:

    stet build
    tmp/main --listen 127.0.0.1:7411 --seed 1

Each player then connects from another terminal, as with `nc 127.0.0.1 7411`. With a seed, the same
commands always lead to the same dreams. Leave it out to get different ones each time.

### A first game

This is how the game goes on a server that has just been started as above. Type each line that's
marked with `>`, without that mark. First, give a name of 1 to 16 letters from A to Z, in any case.

```text
THE HOUSE NOBODY WATCHES
What is your name, dreamer?
> Ann
You fall asleep, Ann.

Whatever is watched here holds still. All the rest is different at every
glance, though hidden laws tie things in one room to things in others.
Somewhere there is a white door, which stays shut for as long as it can.
Learn the laws, and watch the right rooms until it has no choice.
Type notes for what you have all seen, and help for the commands.

~~~ Dream 1 ~~~
The way out takes 3 pairs of eyes. You have 2 dolls to drop.

== The hall ==
Every dream begins here, among coats that belong to no one.
  The mirror is clear.
  The trapdoor is bolted.
  The window is underwater.
You can go east to the gallery and west to the study.
```

Type a room's name to walk there. In this dream, the white door is in the library.

```text
> library
== The library ==
All the books have your name on the spine.
  The armchair is toppled.
  The candle is guttering.
  The clock is at twelve.
  The white door is shut. Words are carved above it:
    I open when the armchair is upright
    and the clock is at nine,
    but never while I have a choice.
You can go east to the kitchen and west to the greenhouse.
```

Blinking at the door will never open it. You have to find out what its armchair and its clock are
tied to, and here we'll take a short cut by knowing already. The library's clock is at nine whenever
the gallery's is at six. So blink in the gallery until it is, and leave a doll to hold it still.

```text
> gallery
== The gallery ==
Your footsteps arrive a little before you do.
  The clock is at nine.
  The piano is toothless.
  The window is frosted.
You can go west to the hall.
> blink
clock at six    | piano overgrown | window sunlit
> drop
Ann leaves a doll to watch the gallery.
```

Likewise, the armchair is upright whenever the greenhouse's trapdoor is painted on.

```text
> greenhouse
== The greenhouse ==
The ferns lean in to listen.
  The birdcage is empty.
  The trapdoor is bolted.
  The wardrobe is locked.
You can go east to the library and south to the study.
> blink
birdcage swinging      | trapdoor bolted     | wardrobe shut
> blink
birdcage full of moths | trapdoor painted on | wardrobe shut
> drop
Ann leaves a doll to watch the greenhouse.
```

Now the door has no choice. Go and look at it, and step through. That carries everyone into the next
dream, and tells them the laws that opened this one.

```text
> library
== The library ==
All the books have your name on the spine.
  The armchair is upright.
  The candle is snuffed.
  The clock is at nine.
  The white door stands OPEN. Type enter to step through.
You can go east to the kitchen and west to the greenhouse.
> enter
Ann steps through the white door, and the house folds up behind you all.
As it goes, you understand it:
  The gallery clock ran three hours behind the library clock.
  The kitchen clock was at twelve or at three
    just when the library clock was at nine or at three.
  The greenhouse trapdoor followed the library armchair:
    painted on when upright
    bolted when toppled
    rattling when shrouded
    lifted when floating
  The study piano was playing or silent
    just when the library armchair was upright or floating.

~~~ Dream 2 ~~~
The way out takes 4 pairs of eyes. You have 3 dolls to drop.

== The hall ==
Every dream begins here, among coats that belong to no one.
  The birdcage is singing.
  The clock is at three.
  The wardrobe is locked.
You can go west to the cellar.
```

### Finding your own way

Type `help` to list the commands. You watch everything in your room, and it holds still until its
last watcher leaves, closes their eyes or blinks. To find a law, have a friend or a doll watch one
room while you blink in another. Whatever won't change, or changes less than it could, is tied to
something that they can see. Deeper dreams are larger, and in some it takes two watchers, who each
rule out half of the states, to hold one of the things that the door wants.

Use `say` to talk, `share` to show everyone your room, and `map` to draw the house. `n`, `e`, `s`
and `w` take one step, and `go library`, `go to the library` or just `library` takes the shortest
way to that room. You see only the room where you arrive, with your eyes open or closed as they
were, and those along the way are told as you pass.

If there are too few of you, the house lends a doll for each missing dreamer, so you can play alone.
With your eyes open, you can `drop` one in a room that has none, and anyone there can `take` it
back. Dolls stay lent until the dream ends, whoever arrives. Everyone in the house counts as a pair
of eyes, so if a dream begins with idle dreamers, you may be stuck until they help or leave.

The last dreamer to `quit` ends the dream, and the house starts again with a new first one. If the
last of you goes in any other way, as by a lost connection or fifteen minutes of silence, the dream
is kept with its notebook, and its dolls go on watching. Whoever joins next, under any name, arrives
in its hall.

A line can be up to 512 bytes, without its ending, and a Chinese character takes three of those. A
longer line is refused, and you stay in the dream. At the name prompt, it ends the connection.

### The notebook

Each dream has one notebook, which you all share and which writes itself. A *sight* is a room, a
thing and a state, such as `gallery clock at six`. Whenever an unwatched room comes into sight, its
sights are noted, and each is counted once with each sight that a dreamer or a doll is watching
elsewhere. These commands work anywhere, even with closed eyes:
- `notes` lists the rooms and things seen, the door's carving once anyone has read it, and the
  guesses.
- `notes SIGHT` lists what has been seen together with that sight, and how often.
- `guess SIGHT means SIGHT` tells everyone your hunch that whenever the first is so, the second is
  too. End it with `or STATE` to allow the second thing one more state. The sights must have been
  seen, in different rooms, and the notebook mustn't say otherwise. Twenty guesses may stand.
- `forget N` strikes out a guess, whoever made it.

A guess is told with how often it has been borne out, and stands until something contradicts it. As
you step through the door, you hear whether the laws made each standing guess right. Every new dream
starts with a blank notebook.

## Running a server

The server needs `--listen`, and `--seed` is its only other option. It exits with 2 if an option is
bad, and with 1 if it can't listen. There's one house for everyone. Nothing is saved, so stopping
the server ends the dream.

**The server is meant for people who trust each other,** so listen only where they alone can reach
it. It has no passwords or votes, and no way to throw anyone out. A stranger who can connect could:
- read all that's said, and speak under any name that's free
- strike out your guesses, or fill the notebook with their own
- end a dream that's being kept for you, by joining and typing `quit` while you're away
- keep the door shut by watching its room, take your dolls, or be counted as a pair of eyes and
  never help
- hold a room and a name for hours after they've gone, by sending many empty lines ahead
- fill all 200 connections, even without giving a name, so that nobody else gets in (from the
  Internet, that takes a few addresses)
- talk on all of those at once, which sends everyone about 200 KB a second, and disconnects a player
  on a slower link

**The house holds at most 200 connections,** counting those that haven't given a name. For all 200,
the server needs both of the following. With less, it still starts, and logs how many it can hold.
- It needs a memory limit of 800 MiB, which is 4 MiB for each, though it seldom uses much of that.
  The limit is `STET_MEMORY`, as in `STET_MEMORY=800M`, or else the container's limit or the
  machine's memory. With 128 MiB, the house holds 32.
- It needs 320 file descriptors, as `ulimit -Hn` gives them. With 256, the house holds 160.

**One Internet address can't have them all.** For IPv6, a whole /48 counts as one address. A new
connection from it is told "The house is full. Try again later." if:
- 150 places are taken, and that address holds 100 or more
- 175 places are taken, and that address holds 8 or more

In a smaller house, the first three of those numbers shrink with it, as three quarters, half and
seven eighths of its places. Players behind one router or proxy share its address. There's no such
limit on an address of this machine or of a private network.

## What's proved

`stet prove` proves these rules for every dream, and for every command that finishes. A command that
hit a bug and panicked would be undone, and would end that one connection.

- **Watching.** Within a dream, nothing in a room changes while anyone is watching it, and two who
  watch it are given the same view. A `blink` counts as letting go. The things always obey the laws.
- **Glancing.** When an unwatched room comes into sight, all that isn't watched elsewhere is drawn
  afresh from what the laws allow. Only the door overrules the draw, and only to stay shut.
- **The door.** Its carving never lies. When it comes into sight, it's open just if what's watched
  elsewhere left it no choice. Only someone who sees it open can step through, and everyone follows.
- **The way out.** Dreamers who know the way out, all help, and keep blinking until they're lucky
  can take it by ordinary moves, wherever they start from. Every one of those blinks has a chance.
- **Dolls.** The dreamers and the dolls are always enough for the way out. The house lends only
  what's missing, and no doll is lost until the dream ends.
- **Moving.** One `go` reaches any room of the dream, by a shortest way through its archways. Short
  of ending the dream, nobody can move another dreamer, shut their eyes or change a thing that
  they're watching.
- **Keeping the dream.** It ends only at the door, or when its last dreamer's `quit` is carried out.
- **The notebook.** It records just what comes into sight. No standing guess contradicts it, and a
  guess that the laws make right is never broken.
- **Secrets.** The text of a room, the map, `who` and a dream's opening are the same whatever the
  laws and the unseen things are, given the reader's own view and how many watchers the way out
  takes. The text of `notes` depends only on what has been seen and guessed.
- **Silence.** Every wait for a player is under the limit on silence, apart from a last goodbye,
  which has a short limit of its own.

Two things are checked as the server runs instead: that whoever makes a move has joined the house,
and that making up a dream doesn't run out of rooms or kinds of thing.

## What's only tested

`stet test --scripts` tests these, which the proofs stop short of:
- The draws come out evenly, blinking soon finds what you need, and dreams have the right sizes. A
  test player who reads only the game's text discovers the laws of six dreams in a row.
- The archways match the map, so nobody walks through a wall, and a walk takes the right one of
  several equally short ways.
- Commands are read correctly, the words fit what happened, and the right players are sent them.
  That includes the laws and the verdicts that are told at the door.
- Each guess gets the right number, count or refusal, and only `forget N` forgets guess N.
- The other replies, the refusals and the order in which things are listed give nothing away.
- A lost or silent connection is never taken for a `quit`, and the limit on silence is fifteen
  minutes. A dreamer's line that's too long is refused once, and no part of it is carried out.
- The server copes with races, slow readers, floods and shutdown, and holds 200 players with 800 MiB
  and 320 file descriptors. The limits by address are tested only on a simulated network.
