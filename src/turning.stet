// Finds where a piece is turned over. No one size can show that, so the sizes are compared.
import ./draft { Draft }
import ./drawing { Drawing }

// The way that a piece is taken to be meant to run, and the first size in which it does.
data Upright { is_clockwise: Bool, size: Size }

// For each size, `ways` says whether the piece runs clockwise, or is none if it can't be drawn.
fn upright(ways: [Bool?]) -> Upright? {
  claim (result is none) == every way in ways { way is none }
  claim if result is some(meant) {
    meant.size < ways.size
      and ways[meant.size] == meant.is_clockwise
      and every size in 0..meant.size { ways[size] != meant.is_clockwise }
  }

  // It's the way that most sizes run, or on a tie, that of the first in which it can be drawn.
  claim if result is some(meant) {
    with_it = ways.count(way => way == meant.is_clockwise)
    against = ways.count(way => way == not meant.is_clockwise)
    with_it > against or (with_it == against and every size in 0..meant.size { ways[size] is none })
  }

  (clockwise, anticlockwise) = (ways.count(way => way == true), ways.count(way => way == false))
  is_clockwise = if clockwise == anticlockwise {
    ways.first_where(way => way is not none) == true
  } else {
    clockwise > anticlockwise
  }

  Upright { is_clockwise, size: try ways.find_where(way => way == is_clockwise) }
}

fn way_of(piece: Str, drawn: Drawing) -> Bool? { drawn.pieces.get(piece)?.is_clockwise }

pub spec fn runs_one_way(piece: Str, drawings: [Drawing]) -> Bool {
  (every drawn in drawings { way_of(piece, drawn) != true })
    or (every drawn in drawings { way_of(piece, drawn) != false })
}

// Makes the piece impossible wherever it's turned over. There's a drawing for each of the sizes.
pub fn reject_where_turned(edit drawings: List<Drawing>, piece: Str, source: Draft) {
  claim drawings.size == old drawings.size and runs_one_way(piece, drawings)

  // A piece that runs one way is left alone, and any other gets a fault, which stops its export.
  claim if runs_one_way(piece, old drawings) {
    every size in 0..drawings.size { identical(drawings[size], (old drawings)[size]) }
  } else {
    any drawn in drawings { drawn.faults.has(piece) }
  }

  // No other piece changes direction, or gains or loses a fault.
  claim every size in 0..drawings.size {
    (before, after) = ((old drawings)[size], drawings[size])
    every other: Text {
      other == piece
        or (way_of(other, after) == way_of(other, before)
          and after.faults.has(other) == before.faults.has(other))
    }
  }

  claim every size in 0..drawings.size {
    if (old drawings)[size].accounts_for(source) and source.has_step(piece, :piece) {
      drawings[size].accounts_for(source)
    }
  }

  meant = upright(drawings.map(drawn => way_of(piece, drawn))) else return
  reason = "it's turned over compared with size {source.chart.sizes[meant.size].name}"
  for size in 0..drawings.size {
    invariant every done in 0..size {
      if way_of(piece, (old drawings)[done]) == not meant.is_clockwise {
        way_of(piece, drawings[done]) is none and drawings[done].faults.has(piece)
      } else {
        identical(drawings[done], (old drawings)[done])
      }
    }

    invariant every done in 0..size {
      if (old drawings)[done].accounts_for(source) and source.has_step(piece, :piece) {
        drawings[done].accounts_for(source)
      }
    }

    invariant every later in size..drawings.size {
      identical(drawings[later], (old drawings)[later])
    }

    if way_of(piece, drawings[size]) == not meant.is_clockwise {
      drawings[size].reject(piece, reason)
    }
  }
}
