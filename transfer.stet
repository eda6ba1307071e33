// Places a list of positions in a mesh once, so that many fields can be moved onto them.

part of cellfind

// A reach is NaN, negative or beyond `max_coordinate`.
pub data BadReach { reach: F64 }

BadReach is Shown {
  fn text(self) -> Text {
    "the reach is {@reach}, and has to be from 0 to {max_coordinate}"
  }
}

// What a transfer made of one position.
pub type Placement =
  // `locate` says so, with this location.
  | inside(Location)
  // The position is outside, and this point of the mesh is no farther off than the reach. It's
  // `locate`'s candidate, whenever that's so near.
  | snapped(Location)
  // The position is outside, and every cell was shown to be over 0.9 of the reach from it.
  | missed
  // Either `locate` says so, or the position is outside and could be neither snapped nor shown to
  // be missed. This is `locate`'s candidate.
  | not_converged(Location)

// How many of a transfer's positions had each outcome.
pub data Counts { inside: Int = 0, snapped: Int = 0, missed: Int = 0, not_converged: Int = 0 }

pub type Transfer {
  // There's one for each position, in the order given.
  pub readonly outcomes: List<Placement>,
  pub readonly counts: Counts,

  // The greatest distance that a position was snapped, or 0 if none was.
  pub readonly greatest_snap: F64,
}

// Places each position in the mesh, and snaps to it those that are outside by up to `reach`.
pub fn Transfer.new(mesh: Mesh, positions: [Point], reach: F64) -> Transfer
    fails BadReach | BadPosition {
  if not 0.0 <= reach <= max_coordinate { fail BadReach { reach } }

  outcomes = mesh.place_all(positions, reach)
  Transfer { counts: counts_of(outcomes), greatest_snap: greatest_snap(outcomes), outcomes }
}

fn counts_of(outcomes: [Placement]) -> Counts {
  Counts {
    inside: outcomes.count(outcome => outcome is :inside(_)),
    snapped: outcomes.count(outcome => outcome is :snapped(_)),
    missed: outcomes.count(outcome => outcome is :missed),
    not_converged: outcomes.count(outcome => outcome is :not_converged(_)),
  }
}

fn greatest_snap(outcomes: [Placement]) -> F64 {
  var greatest = 0.0
  for outcome in outcomes {
    if outcome is :snapped(found) and found.distance > greatest { greatest = found.distance }
  }

  greatest
}
