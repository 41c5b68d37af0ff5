// Whose turn it is, wherever several moves share a search's evaluations. No one move suits every
// formula, so they take turns.
//
// Each rota below is gone through over and over, with one entry for each evaluation. Their lengths
// have no common factor, so a move that takes its turns first doesn't always take them from the
// same entry of another rota.
import ./samples { Sample }

// What to do once widening is over, and no crossing is worth narrowing.
pub type LastResort = look_for_island | explore

const last_resort_rota = [LastResort.look_for_island, :explore, :explore]

// Exploring follows a dip if the turn has a move for one, and that move has an input to try.
// Otherwise it covers the range, in case the dips are all false leads.
pub data Exploring { dip: DipMove?, cover: Cover }
pub type DipMove = look_for_bottom | narrow_edge
pub type Cover = whole_range | near_start

const exploring_rota = [
  Exploring { dip: :look_for_bottom, cover: :whole_range },
  Exploring { dip: none, cover: :whole_range },
  Exploring { dip: :narrow_edge, cover: :near_start },
  Exploring { dip: none, cover: :near_start },
]

// How to close in on a crossing that has errors in it. They may be scattered, so it aims through
// them, or solid, so it moves an end inward, or have an island, so it splits the widest gap.
pub type AmongErrors = aim_under | aim_over | move_end | split_widest

const among_errors_rota = [AmongErrors.aim_under, :move_end, :aim_over, :move_end, :split_widest]

pub fn last_resort(samples: [Sample]) -> LastResort { current(last_resort_rota, samples) }

pub fn exploring(samples: [Sample]) -> Exploring { current(exploring_rota, samples) }

pub fn among_errors(samples: [Sample]) -> AmongErrors { current(among_errors_rota, samples) }

fn current<T: Copy>(rota: [T], samples: [Sample]) -> T {
  proved require rota.size > 0

  rota[samples.size % rota.size]
}
