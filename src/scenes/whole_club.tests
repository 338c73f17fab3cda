// The whole server is compared with the plain model in src/club_model.tests.
import random
import server/scenarios
import ../club_model { Action, Club, Who }
import ../main { with_server }

type Actions = List<Action> where it.size <= 20

test "whatever the club does, each child reads just what a plain model says" (actions: Actions)
    with scenarios {
  set_time_limit(5m)
  with_server(() => {
    var club = Club.open()
    club.check()
    for action in actions {
      club.act(action)
      club.check()
    }
  })
}

// Random actions seldom come back to the same two children, so this long walk keeps to them.
test "whatever two families do, each gets just the requests that a plain model says" (seed: u64)
    with scenarios {
  set_time_limit(5m)
  var moves: List<Action> = [:lose_power], rng = random.new(seed)
  for (who, other) in [(Who.ade, Who.chi), (:chi, :ade)] {
    moves += [
      :approve(who, other),
      :approve(who, other),
      :withdraw(who, other),
      :unfriend(who, other),
    ]
  }

  with_server(() => {
    var club = Club.open()
    for _ in 0..100 {
      club.act(moves[rng.below(moves.size)])
      club.check_guardians()
    }
  })
}
