// The reasons for refusing a piece. Each check fails with the first flaw of its kind, and
// pieces.shape has the order that they're made in.
import ./borders { Perimeter }
import ./cloth { Cloth }
import ./cutting
import ./darts
import ./edges { PlacedEdge }
import ./geometry { Point, distance, hair }
import ./polygons { Segment }
import ./refusal { refusal }
import ./slits

pub fn check_outline(perimeter: Perimeter) {
  if polygons.crosses_itself(perimeter.outline) { fail refusal("its outline crosses itself") }
}

// These go edge by edge, so a tip on one edge comes before the allowance on the next.
pub fn check_allowances_and_tips(perimeter: Perimeter) {
  for border in perimeter.borders {
    if not (0.0 <= border.width() <= geometry.paper_reach) {
      flaw = if border.width() < 0.0 { "negative" } else { "over 100 m" }
      fail refusal("the allowance on {border.edge.name} is {flaw}")
    }

    for dart in border.edge.darts {
      if not polygons.encloses(perimeter.outline, dart.tip) {
        fail refusal("{dart.name} points outside it")
      }
    }
  }
}

// A dart's legs may meet the outline only where they start, and another dart only tip to tip.
pub fn check_darts_apart(perimeter: Perimeter) {
  var earlier = List<List<Point>>()
  for at, border in perimeter.borders {
    for dart in border.edge.darts {
      around = perimeter.round_from(at, dart).map(stretch => stretch.line)
      legs = dart.legs(border.edge.path)
      if polygons.detour_touches(around, dart.tip)
          or earlier.any(other => darts.collide(legs, other)) {
        fail refusal("a dart crosses its outline or another dart")
      }

      earlier.push(legs)
    }
  }
}

// Under a curve that bulges, a tip can be inside the piece and yet make its dart point outward.
pub fn check_mouths(perimeter: Perimeter) {
  for border in perimeter.borders {
    for dart in border.edge.darts {
      if border.edge.mouth_of(dart).left_by(dart.tip) > -hair {
        fail refusal("{dart.name}'s tip isn't behind its mouth")
      }
    }
  }
}

pub fn check_folds(perimeter: Perimeter) {
  for border in perimeter.borders {
    if border.allowance is none { check_fold(perimeter, border.edge) }
  }
}

fn check_fold(perimeter: Perimeter, edge: PlacedEdge) {
  fold = edge.span()
  if edge.path.any(place => fold.distance_to(place) > hair) or not edge.darts.is_empty() {
    fail refusal("{edge.name} can't be a fold, since it's curved or has a dart")
  }

  // No cloth lies past a fold, so an edge along its line would lose the whole of its allowance.
  for border in perimeter.borders {
    if border.width() > 0.0 and fold.runs_along(border.edge.path) {
      fail refusal("{border.edge.name} lies along a fold, so give it an allowance of 0 or fold")
    }
  }

  if perimeter.outline.any(place => fold.left_by(place) > hair) {
    fail refusal("it reaches past its fold, {edge.name}")
  }
}

pub fn check_slits(perimeter: Perimeter, cloth: Cloth) {
  borders = perimeter.borders
  drafted = borders.map(border => border.stretches(border.edge.points()))
  if slits.first_narrow(drafted, cloth.capped) is some(slit) {
    (first, second) = (borders[slit.0].edge.name, borders[slit.1].edge.name)
    facing = if slit.0 == slit.1 { "two parts of {first}" } else { "{first} and {second}" }
    fail refusal("{facing} are too close for their allowances")
  }

  for fold in perimeter.folds() {
    slit = slits.first_narrow_across(fold, drafted, cloth.capped) else continue
    whose = if slit.0 == slit.1 { "its" } else { "{borders[slit.1].edge.name}'s" }
    facing = "{borders[slit.0].edge.name} and {whose} mirror image"
    fail refusal("{facing} are too close for their allowances")
  }
}

pub fn check_openings(perimeter: Perimeter, cloth: Cloth) {
  folds = perimeter.folds()
  if cutting.closes_off_opening(cloth.cover, cloth.cutting)
      or folds.any(fold => cutting.closes_off_opening_at(fold, folds, cloth.cutting)) {
    fail refusal("its allowances close off an opening")
  }
}

// The outline runs over the mouths of darts, so the grain may cross one.
pub fn check_grain(perimeter: Perimeter, grain: Segment) {
  if distance(grain.start, grain.end) < hair { fail refusal("its grain line has no length") }
  if grain.first_goes(:outside, perimeter.outline) is not none {
    fail refusal("its grain line leaves its outline")
  }
}
