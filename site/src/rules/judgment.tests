import ./opponent
import ./pond { scoop, swim }
import ./ponds

// A whole game in pond 1, which Violet wins by 76 to 41.
pub const the_game: List<Move> = [
  scoop(35, 22), scoop(87, 73), swim(93, 105), scoop(87, 100), swim(105, 102), scoop(17, 6),
  swim(102, 87), scoop(58, 43), swim(36, 35), scoop(98, 85), swim(35, 20), scoop(109, 99),
  swim(20, 17), scoop(28, 15), scoop(119, 111), scoop(110, 99), scoop(60, 45), scoop(44, 30),
  scoop(100, 110), scoop(117, 118), scoop(31, 44), swim(29, 19), swim(17, 20), scoop(31, 18),
]

fn before_turn(turn: Int) -> Game {
  game.replay(ponds.numbered(1), the_game[..turn - 1]) else panic("a move is illegal")
}

fn judged(turn: Int) -> Judgment { judge(before_turn(turn), the_game[turn - 1]) }

fn figures(weighed: Weighed) -> (Int, Int?, Int) {
  (weighed.gain, weighed.reply?.gain, weighed.net())
}

test "turn 8 missed a swim, and turn 9 a scoop that gains nothing" {
  (eighth, ninth) = (judged(8), judged(9))
  expect figures(eighth.played) == (2, 14, -12) and figures(eighth.best) == (40, 17, 23)
  expect eighth.best.move == swim(86, 88) and eighth.best.reply?.move == swim(36, 35)
  expect figures(ninth.played) == (14, 35, -21) and figures(ninth.best) == (0, 17, -17)
  expect ninth.best.move == scoop(100, 88)
  expect (eighth.missed(), ninth.missed()) == (35, 4)
}

test "of the moves that net the same, the one that gains the most is best" {
  expect weigh(before_turn(2), each(scoop(87, 73), scoop(87, 100), swim(57, 58))).net() == 0
  expect judged(2).missed() == 0 and judged(2).best.move == scoop(87, 73)
  expect judged(1).missed() == 1 and judged(1).best.move == swim(93, 105)
}

test "the last turn has no reply" {
  last = judged(24)
  expect figures(last.played) == (2, none, 2) and figures(last.best) == (32, none, 32)
  expect last.best.move == swim(86, 88) and last.missed() == 30
}

// A move's net and then its gain, from really making it and every reply, and counting the cells.
fn slow_worth(position: Game, move: Move) -> (Int, Int) {
  (team, next) = (position.team_to_move(), position.after(move))
  ends = next.legal_moves().map(reply => next.after(reply).survey.lead(team))
  (before, after) = (position.survey.lead(team), next.survey.lead(team))
  ((ends.min() else after) - before, after - before)
}

test "the best move is as good as the best that's found by trying every reply to every move" {
  set_time_limit(120s)
  (number, turns) = each((2, 5), (77, 14), (9999, 22), (12, 23))
  var position = Game(ponds.numbered(number))
  for _ in 0..turns {
    position = position.after(opponent.choose(position, :dabbler, number) else panic("no move"))
  }

  moves = position.legal_moves()
  found = judge(position, moves[0])
  expect (found.played.net(), found.played.gain) == slow_worth(position, moves[0])
  expect (found.best.net(), found.best.gain) == slow_worth(position, found.best.move)
  expect moves.map(move => slow_worth(position, move)).max() == (found.best.net(), found.best.gain)
}

fn missing(number: Int, team: Team, amount: Int) -> Judgment {
  played = Weighed { move: swim(0, 1), gain: 0, reply: none }
  Judgment { number, team, played, best: Weighed { ..played, gain: amount } }
}

test "a team's costliest turn is its own, the earliest if equal, and none if it missed nothing" {
  turns = [missing(1, :violet, 0), missing(2, :gold, 2), missing(3, :gold, 5), missing(4, :gold, 5)]
  expect costliest(turns, :gold) == turns[2] and costliest(turns, :violet) is none
  expect costliest(turns + [missing(5, :violet, 9)], :gold) == turns[2]
    and costliest([], :gold) is none
}
