// The page's sentences.
import ./rules/pond { Team }

pub table team_name(team: Team) -> Str {
  :gold   => "Gold"
  :violet => "Violet"
}
