# Reviews

## 2027-01-07, at 540207e

**No bug found.** All of this was tried on the built server.

- **Play.** Up to nine players sent about 250,000 commands over 24 seeds, seven dreams deep, and a
  separate model checked what each of them read. That covered long walks and their ties, closed
  eyes, dolls, arrivals, dropped connections, the notebook and guesses. Nothing changed while it was
  watched. Every dream was solved from its text, the laws told at the door fitted all that had been
  seen, and the door was open just when those laws forced it.
- **Odd text.** CR LF, tabs, emoji, Persian, invalid UTF-8, lines of 512 and 513 bytes, an
  unfinished last line, lines after `quit`, a taken name, names such as `GET` and `quit`, and odd
  forms of `go`, `guess` and `forget`.
- **Connections.** While 199 players flooded the house with talk, shares or walks, none was dropped,
  the 200th was answered within 0.1 s, and the server used under 40 MB. A silent player, a nameless
  one and one with an unfinished line were each woken after 900 s, and one who pressed Enter stayed.
  A shutdown said goodbye.

### Gaps that could hurt a player, for the owner to decide
README.md or NOTES.md names each of these, and the ticket "A newcomer mustn't cost us a doll"
accepted them. They need nothing unless that has changed.

1. **A player who has gone can keep the door shut.** With `--seed 1`, Eve types `library`, sends 600
   empty lines and closes her connection. In a quiet house she held the door's room, and her name,
   for another 59 s. That grows by a second for each ten lines.
2. **Idle dreamers can leave the others with no way out.** If three join and idle before Ann enters
   the door of seed 1, the second dream takes four watchers and lends no doll. She's stuck until
   they help or leave.
3. **Strangers can fill the house without joining it.** After 200 connections each sent `1` as a
   name, Ann got "The house is full." Connections that have sent nothing at all do make way.
4. **A flood drops a player on a slow link.** With 198 players talking, one who read 50 KB a second
   was disconnected after 24 s.

### What's called proved
Two slips, made in a scratch copy, left the claims on `FloorPlan.route`, `House.walk`,
`House.forget` and `play` proved. The program has neither, but README.md read as if they were ruled
out.
- Letting dreamers walk north through walls. The claims take `FloorPlan.beyond` on trust for where
  the archways are, and nothing proved ties it to the map.
- Having `forget N` strike out a different guess. `Notebook.forget` is proved to strike out the
  right one, but its callers only claim that nothing but the guesses changes.
