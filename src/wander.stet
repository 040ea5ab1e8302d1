// How many jumps it takes, on average, for a child who hops at random to get to the goal. A child
// who lands on a dead end walks back to the start, and that walk doesn't count.
import ./board { Board, Square, start }
import ./survey { Survey }

pub const most_shown = 1_000_000

// The average to the nearest whole number. A large maze's can be too big for an Int.
pub type Wander = about(Int) | over_most_shown

pub fn of(board: Board) -> Wander { rounded(average(Survey.of(board))) }

pub fn rounded(jumps: F64) -> Wander {
  if jumps.round() > F64(most_shown) { return :over_most_shown }
  :about(jumps.round().to_int() else panic("an average is a number"))
}

// What follows from standing on a square, until the child is next on one that hasn't been folded
// away: the chance that it's each of those, or the goal, and the average number of jumps.
data Outlook { chances: List<F64>, goal_chance: F64, jumps: F64 }

// Folds the squares away from the last to the first, each into those that lead to it, until only
// the start is left. Nothing is ever subtracted, so the answer keeps nearly all of a float's digits
// however seldom the goal is reached.
pub fn average(survey: Survey) -> F64 {
  require survey.to_goal[start] is not none

  goal = survey.forward.node_count - 1
  var outlooks = List.filled_by(goal, square => after_one_jump(survey, square, goal))
  for square in reverse 1..goal {
    folded = outlooks.remove(square)
    leaving_chance = folded.goal_chance + folded.chances[..square].sum()
    for edit outlook in outlooks {
      if outlook.chances[square] == 0.0 { continue }
      visits = outlook.chances[square] / leaving_chance
      for to in 0..square { outlook.chances[to] += visits * folded.chances[to] }
      outlook.goal_chance += visits * folded.goal_chance
      outlook.jumps += visits * folded.jumps
    }
  }

  outlooks[start].jumps / outlooks[start].goal_chance
}

fn after_one_jump(survey: Survey, square: Square, goal: Square) -> Outlook {
  var outlook = Outlook { chances: List.filled(goal, 0.0), goal_chance: 0.0, jumps: 1.0 }
  landings = survey.forward.successors(square)
  for landing in landings {
    chance = 1.0 / F64(landings.size)
    if landing == goal {
      outlook.goal_chance += chance
    } else if survey.to_goal[landing] is none {
      outlook.chances[start] += chance
    } else {
      outlook.chances[landing] += chance
    }
  }

  outlook
}
