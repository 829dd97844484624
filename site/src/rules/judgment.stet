// What a move is worth once the other team has answered it, and which move was worth the most.
import ./game { Game }
import ./pond { Move, Team }
import ./search { Rated, true_gain }

// `reply` is the answer that gains the most. The last turn has none.
pub data Weighed { move: Move, gain: Int, reply: Rated? }

// What's left of the move's gain once the other team has made its best reply.
pub fn Weighed.net(self) -> Int { @gain - (@reply?.gain else 0) }

// Whether these are the figures that really playing the move, and then its best reply, gives.
pub spec fn is_true(game: Game, weighed: Weighed) -> Bool {
  if not game.allows(weighed.move) { return false }
  next = game.after(weighed.move)
  if weighed.gain != true_gain(game, weighed.move) { return false }
  reply = weighed.reply else return next.moves.size == 24
  next.allows(reply.move) and reply.gain == true_gain(next, reply.move) and every other: Move {
    if next.allows(other) { true_gain(next, other) <= reply.gain }
  }
}

pub fn weigh(game: Game, move: Move) -> Weighed {
  require game.allows(move)
  claim result.move == move and is_true(game, result)

  // The net is how far the lead has really moved once both moves have been made.
  spec team = game.team_to_move()
  spec next = game.after(move)
  spec end = if result.reply is some(reply) { next.after(reply.move) } else { next }
  claim result.net() == end.survey.lead(team) - game.survey.lead(team)

  weigh_rated(game, search.rate(game, move))
}

// The same, for a move whose gain is known already.
pub fn weigh_rated(game: Game, rated: Rated) -> Weighed {
  proved require game.allows(rated.move) and rated.gain == true_gain(game, rated.move)
  claim result.move == rated.move and is_true(game, result)

  reply = search.ranked_moves(game.after(rated.move)).first()
  Weighed { move: rated.move, gain: rated.gain, reply }
}

// Whether the other team can hold the move to this net, or less.
spec fn nets_at_most(game: Game, move: Move, net: Int) -> Bool {
  require game.allows(move)

  (gain, next) = (true_gain(game, move), game.after(move))
  if next.moves.size == 24 { return gain <= net }
  any reply: Move { next.allows(reply) and gain - true_gain(next, reply) <= net }
}

// A move that gains more wins a tie, so it has to net less.
spec fn is_no_better(game: Game, move: Move, best: Weighed) -> Bool {
  require game.allows(move)

  nets_at_most(game, move, best.net() - if true_gain(game, move) > best.gain { 1 } else { 0 })
}

spec fn is_best(game: Game, best: Weighed) -> Bool {
  is_true(game, best) and every move: Move {
    if game.allows(move) { is_no_better(game, move, best) }
  }
}

// The search for a turn's best move. It takes one move at a time, so that a caller can pause.
pub type Search {
  pub readonly game: Game,
  ranked: List<Rated>,
  tried: Size,
  best: Weighed,
  // The best replies to the moves that were weighed in full.
  threats: List<Move>,
}
  claim every rated in @ranked {
    @game.allows(rated.move) and rated.gain == true_gain(@game, rated.move)
  }
  claim every move: Move {
    if @game.allows(move) {
      any rated in @ranked { rated.move == move }
    }
  }
  claim @tried <= @ranked.size
  claim is_true(@game, @best)
  claim every at in 0..@tried { is_no_better(@game, @ranked[at].move, @best) }

pub fn Search.new(take game: Game) -> Search {
  require not game.is_frozen()
  claim identical(result.game, game)

  ranked = search.ranked_moves(game)
  best = weigh(game, ranked[0].move)
  Search { game, ranked, tried: 0, best, threats: [] }
}

pub fn Search.moves_left(self) -> Size { @ranked.size - @tried }

pub fn Search.try_next(edit self) {
  require @moves_left() > 0
  claim identical(@game, old @game) and @moves_left() == old @moves_left() - 1

  rated = @ranked[@tried]
  if not is_refuted(@game, rated, @threats, @best) {
    weighed = weigh(@game, rated.move)
    if weighed.reply is some(reply) { @threats.insert(0, reply.move) }
    if beats(weighed.net(), weighed.gain, @best) { @best = weighed }
  }

  @tried += 1
}

fn beats(net: Int, gain: Int, best: Weighed) -> Bool {
  net > best.net() or (net == best.net() and gain > best.gain)
}

// One reply that's strong enough rules a move out, and the same few answer nearly every move. So
// trying those first spares trying a couple of hundred.
fn is_refuted(game: Game, rated: Rated, threats: [Move], best: Weighed) -> Bool {
  proved require game.allows(rated.move) and rated.gain == true_gain(game, rated.move)
  claim if result { is_no_better(game, rated.move, best) }

  next = game.after(rated.move)
  threats.any(
    threat => next.allows(threat)
      and not beats(rated.gain - search.rate(next, threat).gain, rated.gain, best)
  )
}

// `number` is the turn's.
pub data Judgment { number: Int, team: Team, played: Weighed, best: Weighed }

pub fn Judgment.missed(self) -> Int { @best.net() - @played.net() }

pub fn Search.judgment_of(self, move: Move) -> Judgment {
  require @moves_left() == 0 and @game.allows(move)
  claim result.number == @game.moves.size + 1 and result.team == @game.team_to_move()
  claim result.played.move == move and is_true(@game, result.played)
  claim is_best(@game, result.best)

  // Nobody is told that a worse move was better, or that a move keeps more than a reply leaves it.
  claim result.missed() >= 0
  spec team = @game.team_to_move()
  spec next = @game.after(result.best.move)
  claim every reply: Move {
    if next.allows(reply) {
      next.after(reply).survey.lead(team) >= @game.survey.lead(team) + result.best.net()
    }
  }

  Judgment {
    number: @game.turn_number(),
    team: @game.team_to_move(),
    played: weigh(@game, move),
    best: @best,
  }
}

pub fn judge(game: Game, move: Move) -> Judgment {
  require game.allows(move)
  claim result.number == game.moves.size + 1 and result.team == game.team_to_move()
  claim result.played.move == move and is_true(game, result.played)
  claim is_best(game, result.best)
  claim terminates
  claim never panics

  var looking = Search(game)
  while looking.moves_left() > 0 { looking.try_next() }
  looking.judgment_of(move)
}

// The team's turn that missed the most, or the earliest of those that did.
pub fn costliest(turns: [Judgment], team: Team) -> Judgment? {
  claim (result is none) == every turn in turns { turn.team != team or turn.missed() <= 0 }
  claim if result is some(worst) {
    worst.team == team and any place in 0..turns.size {
      turns[place] == worst and every at, turn in turns {
        if turn.team == team {
          turn.missed() <= worst.missed() - if at < place { 1 } else { 0 }
        }
      }
    }
  }

  var found: Size? = none, most = 0
  for at, turn in turns {
    invariant most == if found is some(worst) { turns[worst].missed() } else { 0 }
    invariant every seen in 0..at {
      if turns[seen].team == team {
        turns[seen].missed() <= most - if found is some(worst) and seen < worst { 1 } else { 0 }
      }
    }

    if turn.team == team and turn.missed() > most {
      found = at
      most = turn.missed()
    }
  }

  turns[try found]
}
