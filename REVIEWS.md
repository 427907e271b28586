# Reviews

## 2027-01-07, at 540207e

**No bug found.** All of this was tried on the built server.

- **Play.** Up to nine players sent about 250,000 commands over 24 seeds, seven dreams deep, and a
  separate model checked what each of them read. That covered long walks and their ties, closed
  eyes, dolls, arrivals, dropped connections, the notebook and guesses. Nothing changed while it was
  watched. Every dream was solved from its text, the laws told at the door fitted all that had been
  seen, and the door was open just when those laws forced it.
- **Odd text.** CR LF, tabs, emoji, Persian, invalid UTF-8, lines of 512 and 513 bytes, an
  unfinished last line, lines after `quit`, a taken name, names such as `GET` and `quit`, and odd
  forms of `go`, `guess` and `forget`.
- **Connections.** While 199 players flooded the house with talk, shares or walks, none was dropped,
  the 200th was answered within 0.1 s, and the server used under 40 MB. A silent player, a nameless
  one and one with an unfinished line were each woken after 900 s, and one who pressed Enter stayed.
  A shutdown said goodbye.

### Gaps that could hurt a player, for the owner to decide
README.md or NOTES.md names each of these, and the ticket "A newcomer mustn't cost us a doll"
accepted them. They need nothing unless that has changed.

1. **A player who has gone can keep the door shut.** With `--seed 1`, Eve types `library`, sends 600
   empty lines and closes her connection. In a quiet house she held the door's room, and her name,
   for another 59 s. That grows by a second for each ten lines.
2. **Idle dreamers can leave the others with no way out.** If three join and idle before Ann enters
   the door of seed 1, the second dream takes four watchers and lends no doll. She's stuck until
   they help or leave.
3. **Strangers can fill the house without joining it.** After 200 connections each sent `1` as a
   name, Ann got "The house is full." Connections that have sent nothing at all do make way.
4. **A flood drops a player on a slow link.** With 198 players talking, one who read 50 KB a second
   was disconnected after 24 s.

### What's called proved
Two slips, made in a scratch copy, left the claims on `FloorPlan.route`, `House.walk`,
`House.forget` and `play` proved. The program has neither, but README.md read as if they were ruled
out.
- Letting dreamers walk north through walls. The claims take `FloorPlan.beyond` on trust for where
  the archways are, and nothing proved ties it to the map.
- Having `forget N` strike out a different guess. `Notebook.forget` is proved to strike out the
  right one, but its callers only claim that nothing but the guesses changes.

## 2027-01-07, again, at a047ca4

**No bug found.** This looked where the review above didn't, on the built server unless it says
otherwise.

- **Verdicts and deep dreams.** A party of 27 went through ten dreams on each of four seeds. Each
  dream was replayed on a second server, which showed the same sights, and there the whole house was
  viewed 400 times to learn what its laws allow. All 800 verdicts agreed with that, including those
  on laws that have nothing to do with the door. So did the counts from one `notes SIGHT` a dream.
- **Single steps.** Over 4,800 random commands on eight seeds, six players read just what the build
  from before the longer walk (c3bb19e) tells them.
- **Making dreams.** In a scratch test, none of 50,000 dreams panicked, and every room had two to
  five things.
- **A long run.** For 15 minutes, 150 players sent 1.2 million commands while 6,000 visitors came
  and went. No player was dropped, and memory stayed at 13 MB.
- **Lines in pieces.** A line typed a byte at a time while others talked, one of 512 bytes split
  between its CR and LF, a reply with half a line behind it, and a client that stops sending but
  reads on. Also telnet's opening bytes, and Unicode controls and separators in `say`.
- **Limits.** The burst is 15 lines, and then ten a second. A player who read nothing was dropped
  after 68 s of talk. A full house turned away a newcomer from another address, and kept a player
  who had half typed a line. A browser's POST couldn't join or speak, with a short URL or a long one.
- **Starting and stopping.** The least and greatest seeds, bad options, IPv6, SIGINT, a goodbye for
  each of 200 players, and a restart on the same port at once.

### More gaps that could hurt a player, for the owner to decide
1. **A lone player loses everything with their connection.** NOTES.md has both rules behind this: a
   line over 512 bytes ends its connection, and an empty house starts again. With `--seed 1`, Ann
   typed `gallery`, `b`, `b`, `drop`, and then `say` with 170 Chinese characters (514 bytes). She got
   "That line is too long. You wake up." and came straight back to a new house, without her notes or
   her doll's post. Reconnecting from dream 2 likewise led to dream 1. Neither `help` nor README.md
   warns of the limit on a line.
2. **Anyone can undo the others' work.** Eve joined, struck out Ann's guess, took her doll and held
   the door's room. README.md names all three, and an earlier ticket accepted that one person may
   spoil the house.
3. **The house doesn't always hold 200.** It held 32 with `STET_MEMORY=128M`, and 160 with 256 file
   descriptors. The server logs that as it starts. By `stet doc listener.Options.max_per_address`,
   the listener also refuses an Internet address that holds 100 connections once 150 are taken,
   though NOTES.md says that there are no limits by address. That one couldn't be tried on loopback.
