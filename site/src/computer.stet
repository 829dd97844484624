// The computer's turns.
import ./play
import ./thinker

// The computer lets the last move's ripple spread before it makes its own.
const pause_before_reply = 1500ms

pub live is_to_move =
  not play.current.is_frozen() and not play.is_person(play.current.team_to_move())

task reply {
  run while @is_to_move
  restart on play.version

  skill = play.settings.rival.skill else panic("every rival but a friend has a skill")
  (position, game) = (play.current, play.as_saved)
  await sleep(pause_before_reply)
  play.save_and_load(position.after(await thinker.reply_to(game, skill)), :computer)
}
