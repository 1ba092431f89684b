// How a game measures up to its three goals.
import ./game { Game }
import ./grid { columns, rows }

// `fall` is the land's average, in centimeters. It's rounded up, so that any fall at all shows.
pub data Score { sacks: Int, fall: Int, flooded_hours: Int }

pub type Goal = harvest | land | town

pub fn of(game: Game) -> Score {
  Score {
    sacks: game.harvests.sum(harvest => harvest.sacks.sum()),
    fall: average_fall(game.polder.plots.map(plot => plot.sunk)),
    flooded_hours: game.harvests.sum(harvest => harvest.flooded_hours) + game.flooded_hours,
  }
}

// The gate basin isn't land, so it doesn't count.
pub fn average_fall(sunk: [Int]) -> Int { sunk.sum().ceil_div(rows * columns) }

pub fn Score.meets(self, goal: Goal, game: Game) -> Bool {
  match goal {
    :harvest => @sacks >= game.sacks_goal()
    :land => @fall <= game.district.fall_goal
    :town => @flooded_hours == 0
  }
}

// Drowned land doesn't sink, so the other goals count only once the harvest's is met.
pub fn Score.stars(self, game: Game) -> Int {
  if @meets(:harvest, game) { Goal.all.count(goal => @meets(goal, game)) } else { 0 }
}
