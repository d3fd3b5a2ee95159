import ./pilot { Manner }

fn play_through(seed: u32, manner: Manner) -> Ending {
  var state = Game {}
  state.enter(Expedition.new(seed))
  for _ in 0..20_000 {
    match state.scene {
      :diving(_, current) if current.fate() is none => state.act(pilot.next_action(current, manner))
      :diving(_, _) => state.leave_level()
      :choosing(offer) => state.choose(pilot.next_gift(offer.above.gifts), (_, _) => {})
      :landing(next) => state.enter(next)
      :ended(ending) => return ending
      :title => panic("the expedition vanished")
    }
  }

  panic("the pilot is going around in circles")
}

test "a player who spends charge does better than one who hoards it, and one who joins does best" {
  set_time_limit(120s)
  wins = Manner.all.map(manner => {
    List
      .filled_by(8, seed => play_through(u32(seed), manner))
      .count(ending => ending.fate is :got_through)
  })

  expect wins[Int(Manner.lamplighter)] > wins[Int(Manner.miser)]
  expect wins[Int(Manner.joiner)] > wins[Int(Manner.lamplighter)]
}

test "she can get home having joined every level of a real mine" {
  set_time_limit(120s)
  expect List.filled_by(8, seed => u32(seed)).any(seed => {
    ending = play_through(seed, :joiner)
    ending.fate is :got_through and ending.reports.count(report => report.is_joined) == 7
  })
}
