type Move = send(Head, Target) | unbraid | wait(u8)

// A watch that refused everything would keep all of its claims.
test "a watch does just what its shift would" (night: Night, seed: u8, moves: List<Move>) {
  var watch = Watch(night, seed), plain = Shift(night, seed)
  for move in moves {
    match move {
      :send(head, target) => expect watch.order(head, target) == plain.order(head, target)
      :unbraid => {
        watch.start_unbraiding()
        plain.start_unbraiding()
      }
      :wait(ticks) => for _ in 0..Int(ticks) {
        watch.advance()
        plain.advance()
      }
    }

    shift = watch.shift
    expect (shift.tick, shift.is_unbraiding) == (plain.tick, plain.is_unbraiding)
    expect shift.dog == plain.dog and shift.minds == plain.minds and shift.tally == plain.tally
  }
}
