import ./way_out

type Player = ann | bob | cy | di | ed | flo | gus
type Move = join | leave | walk(Direction) | open_eyes | close_eyes | drop_doll | take_doll
type Moves = List<(Player, Move)> where it.size <= 60

// Makes a move, if the dreamer is there to make it and it isn't refused.
fn House.attempt(edit self, name: Str, move: Move) {
  if move is not :join and not @dreamers.has(name) { return }
  match move {
    :join => _ = @join(name)
    :leave => @leave(name)
    :walk(direction) => @walk(name, direction) catch _ {}
    :open_eyes => @open_eyes(name)
    :close_eyes => @close_eyes(name)
    :drop_doll => @drop_doll(name) catch _ {}
    :take_doll => @take_doll(name) catch _ {}
  }
}

// The proof leaves one thing to luck, which is that blinking at a post ever finds it right.
test "whatever a party has done, it can get out of six dreams in a row" (seed: u64, moves: Moves) {
  var house = House.new(seed)
  for player in Player.all[..Int(seed % 8)] { _ = house.join(player.name) }
  for _ in 0..6 {
    for (player, move) in moves { house.attempt(player.name, move) }
    if house.dreamers.is_empty() { _ = house.join("ann") }
    depth = house.depth
    way_out.escape(edit house, copy house.dream)
    expect house.depth == depth + 1
  }
}
