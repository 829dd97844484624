// The wording that the page works out, and the sentences that the caption and the suggestions
// choose among. Text that's fixed in its place stays in its view's markup.
import ./rules/game { Game }
import ./rules/grid { Cell }
import ./rules/judgment { Judgment, Weighed }
import ./rules/mud { Scoops }
import ./rules/pond { Kind, Team }
import ./rules/story { Turn }
import ./rules/territory { Survey }
import ./setup { Rival, Setup }

pub table team_name(team: Team) -> Str {
  :gold   => "Gold"
  :violet => "Violet"
}

pub fn matchup(settings: Setup) -> Text {
  head_start = settings.head_start.map(team => " · {team_name(team)}'s head start") else ""
  "Pond {settings.pond}{head_start} · {settings.rival.title} plays Violet"
}

pub fn head_start_lead(settings: Setup) -> Text? {
  team = try settings.head_start
  lead = settings.starting_lead(team)
  if lead <= 0 {
    return "This head start gives no lead in pond {settings.pond}."
  }

  "{team_name(team)} begins {lead} ahead."
}

pub fn signed(number: Int) -> Text {
  if number > 0 { "+{number}" } else if number < 0 { "−{-number}" } else { "0" }
}

pub const who_opens = "Violet opens, and Gold has the last word."

pub fn thinking(rival: Rival) -> Text { "{rival.title} is sizing up the mud…" }

pub fn your_turn(team: Team) -> Text {
  "Your turn, {team_name(team)}. Pick a beetle to swim, or one of your cells to dig."
}

pub table where_to(kind: Kind) -> Str {
  :swim  => "Swim where? Each number is what that adds to your lead."
  :scoop => "Pile it where? Each number is what that adds to your lead."
}

// Why no move starts in this cell.
pub fn refusal(game: Game, cell: Cell) -> Text {
  pond = game.survey.pond
  owner = game.survey.owner(cell) else return "That cell is neutral. You can only dig your own."
  if owner != game.team_to_move() {
    if pond.beetles.has(cell) { return "That beetle is {team_name(owner)}'s." }
    return "That cell is {team_name(owner)}'s. You can only dig your own."
  }

  if pond.beetles.has(cell) { return "That beetle has no free cell to swim to." }
  if pond.bed[cell] == mud.channel { return "That's a channel, with no mud left to lift." }
  if game.is_settling(cell) {
    return "That mud was just moved, and needs a turn to settle."
  }

  "There's nowhere next door to pile that mud."
}

pub fn forecast(turn: Turn) -> Text {
  totals = Team.all.map(
    team => "{team_name(team)} {turn.before.held_by(team)} → {turn.after.held_by(team)}"
  )
  "With this {turn.move.kind.name}: {totals.join(", ")}."
}

pub fn news(turn: Turn) -> Text {
  deed = if turn.move.kind == :swim { "swam" } else { "moved a scoop of mud" }
  "{team_name(turn.team)} {deed}, and {cells(turn.changes().size)} changed hands."
}

pub fn just_before(turn: Turn) -> Text {
  "This is the pond just before {team_name(turn.team)}'s {turn.move.kind.name}."
}

pub fn cells(count: Int) -> Text {
  if count == 0 { "no cells" } else { count.with_noun("cell", "cells") }
}

pub fn changing_hands(turn: Turn) -> Text {
  "{turn.changes().size.with_noun("cell changes", "cells change")} hands"
}

pub const suggestions_are_off = "You're finding your own."
pub const suggestions_will_come = "On your turn, the page tries every scoop and lists the best."
pub const nothing_to_suggest = "No scoop gains anything just now. Try a swim."
pub const weighing = "Finding the best reply…"

pub fn best_reply(weighed: Weighed) -> Text {
  weighed.reply.map(reply => "Best reply {signed(reply.gain)}") else "No reply"
}

pub fn answer(weighed: Weighed, team: Team) -> Text {
  reply = weighed.reply else return "The pond freezes next, so there's no reply."
  "{team_name(team.other())}'s best reply is the {reply.move.kind.name} marked R, for {signed(reply.gain)}."
}

pub const judging = "Judging this turn…"

pub fn finding(judged: Judgment) -> Text {
  if judged.missed() == 0 {
    return "Nothing was better than {team_name(judged.team)}'s move."
  }

  "{team_name(judged.team)} missed {judged.missed()}. Choose either move to preview it."
}

pub table depth_name(scoops: Scoops) -> Str {
  0 => "Channel"
  1 => "Water"
  2 => "Bank"
  3 => "High bank"
}

// What's in a cell, and why it belongs to whom it does.
pub fn race(survey: Survey, cell: Cell) -> Text {
  depth = depth_name(survey.pond.bed[cell])
  owner = survey.owner(cell)
    else return "{depth}. Both teams need {survey.seconds(:gold, cell)} s, so it's neutral."
  seconds = survey.seconds(owner, cell)
  arrival = if seconds == 0 { "has a beetle here" } else { "gets here in {seconds} s" }
  loser = owner.other()
  "{depth}. {team_name(owner)} {arrival}, and {team_name(loser)} needs {survey.seconds(loser, cell)} s."
}

pub fn verdict(game: Game) -> Text {
  survey = game.survey
  match game.outcome() {
    :won(team) => "{team_name(team)} wins, {survey.held_by(team)} to {survey.held_by(team.other())}"
    :drawn => "A draw, at {survey.held_by(:gold)} each"
    :playing => "The pond is still open"
  }
}

pub fn frozen(game: Game) -> Text { "The pond has frozen. {verdict(game)}." }

pub fn standing(golds_lead: Int) -> Text {
  if golds_lead == 0 { return "The teams are level" }
  "{team_name(if golds_lead > 0 { :gold } else { :violet })} leads by {golds_lead.abs()}"
}

pub fn standing_after(number: Int, golds_lead: Int) -> Text {
  "Turn {number}: {standing(golds_lead)}"
}
