// A draft together with its drawing in every size.
import ./draft { Draft }
import ./drawing { Drawing, Fault }
import ./pieces { Shape }
import ./seams { Fit }
import ./steps { Kind }
import ./turning { runs_one_way }

// There's a drawing for each size, in the chart's order.
pub type Pattern { pub readonly draft: Draft, pub readonly drawings: List<Drawing> }
  // No drawing is left over from other measurements or steps.
  claim identical(@drawings, draw_every_size(@draft))
  claim @drawings.size == @draft.chart.sizes.size
  // In every size, each piece and seam is drawn or has a fault, and faults reach all that they
  // should.
  claim every drawn in @drawings { drawn.accounts_for(@draft) }
  // No piece is drawn one way up in one size, and turned over in another.
  claim every drawn in @drawings {
    every other in @drawings {
      every name, shape in drawn.pieces {
        if other.pieces.get(name) is some(twin) { twin.is_clockwise == shape.is_clockwise }
      }
    }
  }

// A step that's impossible in the size with this name.
pub data Impossible { size: Text, fault: Fault }

// A seam that doesn't agree in the size with this name.
pub data Mismatch { size: Text, seam: Text, fit: Fit }

// A dart that won't reach the seam when it's pressed, in the piece and the size with these names.
pub data ShortDart { size: Text, piece: Text, dart: Text }

// A seam or a dart with these edges that no piece has. That's the same in every size.
pub data Stray { step: Text, edges: List<Text> }

// Anything that's listed under Checks. A stray seam is an impossible step.
pub type Problem =
  | impossible(Impossible)
  | mismatch(Mismatch)
  | short_dart(ShortDart)
  | stray_dart(Stray)

pub fn Problem.is_in(self, size: Str) -> Bool {
  match self {
    :impossible(each) => each.size == size
    :mismatch(each) => each.size == size
    :short_dart(each) => each.size == size
    :stray_dart(_) => true
  }
}

pub fn Pattern.new(take source: Draft) -> Pattern {
  drawings = draw_every_size(source)
  Pattern { draft: source, drawings }
}

fn draw_every_size(source: Draft) -> List<Drawing> {
  claim result.size == source.chart.sizes.size
  claim every drawn in result { drawn.accounts_for(source) }
  claim every piece: Text { runs_one_way(piece, result) }

  // A piece that the steps draw both ways gets a fault, so it's never exported.
  spec alone = source.chart.sizes.map(body => drawing.draw(source, body))
  claim every piece: Text {
    runs_one_way(piece, alone) or any drawn in result { drawn.faults.has(piece) }
  }

  var drawings = source.chart.sizes.map(body => drawing.draw(source, body))
  for at, step in source.steps {
    invariant every drawn in drawings { drawn.accounts_for(source) }
    invariant every piece: Text {
      runs_one_way(piece, drawings)
        or any later in source.steps[at..] { later.name == piece and later.kind() == :piece }
    }

    invariant every piece: Text {
      runs_one_way(piece, alone)
        or not runs_one_way(piece, drawings)
        or any drawn in drawings { drawn.faults.has(piece) }
    }

    if step.kind() == :piece {
      turning.reject_where_turned(edit drawings, step.name, source)
    }
  }

  drawings
}

pub fn Pattern.size_name(self, size: Size) -> Text { @draft.chart.sizes[size].name }

pub fn Pattern.names_of(self, kind: Kind) -> List<Text> {
  @draft.steps.filter(step => step.kind() == kind).map(step => step.name)
}

// Whether the list blames this fault's step, in the size at this position.
spec fn Pattern.is_listed(self, list: [Impossible], size: Int, fault: Fault) -> Bool {
  any listed in list {
    listed.size == @draft.chart.sizes[size].name and listed.fault == fault
  }
}

// Whether that step is impossible itself, in that size and for that reason.
pub spec fn Pattern.bears_out(self, impossible: Impossible) -> Bool {
  any size, drawn in @drawings {
    impossible.size == @draft.chart.sizes[size].name
      and drawn.faults.get(impossible.fault.step) == impossible.fault
  }
}

pub fn Pattern.impossible_steps(self) -> List<Impossible> {
  // Whatever isn't drawn in some size, the step that's to blame is listed with that size.
  claim every size, drawn in @drawings {
    every _, fault in drawn.faults { @is_listed(result, size, fault) }
  }

  claim every listed in result { @bears_out(listed) }

  var found = List<Impossible>()
  for size, drawn in @drawings {
    invariant every listed in found { @bears_out(listed) }
    invariant every done in 0..size {
      every _, fault in @drawings[done].faults { @is_listed(found, done, fault) }
    }

    faults = drawn.impossible_steps()
    for at, fault in faults {
      invariant every listed in found { @bears_out(listed) }
      invariant every done in 0..size {
        every _, each in @drawings[done].faults { @is_listed(found, done, each) }
      }

      invariant every done in faults[..at] { @is_listed(found, size, done) }

      found.push(Impossible { size: @size_name(size), fault })
    }
  }

  found
}

pub fn Pattern.mismatches(self) -> List<Mismatch> {
  // Every seam that's out is listed with its size and its amount, and no other is.
  claim every size in 0..@drawings.size {
    every seam, fit in @drawings[size].seams {
      if not fit.agrees {
        any listed in result {
          listed.size == @draft.chart.sizes[size].name and listed.seam == seam and listed.fit == fit
        }
      }
    }
  }

  claim every listed in result {
    not listed.fit.agrees and any size in 0..@drawings.size {
      listed.size == @draft.chart.sizes[size].name
        and @drawings[size].seams.get(listed.seam) == listed.fit
    }
  }

  var found = List<Mismatch>()
  for size, drawn in @drawings {
    for seam, fit in drawn.seams {
      if not fit.agrees { found.push(Mismatch { size: @size_name(size), seam, fit }) }
    }
  }

  found
}

pub fn Pattern.short_darts(self) -> List<ShortDart> {
  // Every short dart of a piece that's drawn is listed with that piece and size, and no other is.
  claim every size in 0..@drawings.size {
    every piece, shape in @drawings[size].pieces {
      every dart in shape.short_darts {
        any listed in result {
          listed.size == @draft.chart.sizes[size].name
            and listed.piece == piece
            and listed.dart == dart
        }
      }
    }
  }

  claim every listed in result {
    any size in 0..@drawings.size {
      listed.size == @draft.chart.sizes[size].name
        and @drawings[size].pieces.get(listed.piece) is some(shape)
        and shape.short_darts.has(listed.dart)
    }
  }

  var found = List<ShortDart>()
  for size, drawn in @drawings {
    for piece, shape in drawn.pieces {
      found += shape.short_darts.map(dart => ShortDart { size: @size_name(size), piece, dart })
    }
  }

  found
}

fn Pattern.stray_darts(self) -> List<Stray> {
  // Every dart on an edge that no piece has is listed with that edge, and no other is.
  claim every step in @draft.steps {
    every edge: Text {
      if step.kind() == :dart and @draft.is_stray_edge(step, edge) {
        any listed in result { listed.step == step.name and listed.edges.has(edge) }
      }
    }
  }

  claim every listed in result { @draft.has_stray(listed.step, :dart, listed.edges) }

  var found = List<Stray>()
  for step in @draft.steps {
    if step.kind() != :dart { continue }
    edges = @draft.stray_edges(step)
    if not edges.is_empty() { found.push(Stray { step: step.name, edges }) }
  }

  found
}

// Every problem in every size, with the worst kinds first.
pub fn Pattern.problems(self) -> List<Problem> {
  // If there's nothing to report, every piece and notch is drawn and every seam agrees, in every
  // size.
  claim if result.is_empty() {
    every drawn in @drawings {
      every step in @draft.steps {
        not drawn.faults.has(step.name)
          and (step.kind() != :piece or drawn.pieces.has(step.name))
          and (step.kind() != :notch or drawn.notches.has(step.name))
          and (step.kind() != :seam or (drawn.seams.get(step.name) is some(fit) and fit.agrees))
      }
    }
  }

  // And every seam and dart is on the edges of pieces.
  claim if result.is_empty() {
    every step in @draft.steps {
      every edge: Text { not @draft.is_stray_edge(step, edge) }
    }
  }

  claim every each in @impossible_steps() { result.has(:impossible(each)) }
  claim every each in @mismatches() { result.has(:mismatch(each)) }
  claim every each in @short_darts() { result.has(:short_dart(each)) }
  claim every each in @stray_darts() { result.has(:stray_dart(each)) }
  claim every problem in result {
    match problem {
      :impossible(each) => @impossible_steps().has(each)
      :mismatch(each) => @mismatches().has(each)
      :short_dart(each) => @short_darts().has(each)
      :stray_dart(each) => @stray_darts().has(each)
    }
  }

  @impossible_steps().map(each => Problem.impossible(each))
    + @mismatches().map(each => Problem.mismatch(each))
    + @short_darts().map(each => Problem.short_dart(each))
    + @stray_darts().map(each => Problem.stray_dart(each))
}

// Whether it's drawn in every size, and if it's a piece, so is every notch on its seams.
pub spec fn Pattern.is_sound(self, step: Str) -> Bool {
  every drawn in @drawings {
    not drawn.faults.has(step) and every other in @draft.steps {
      if @draft.is_notch_for(other, step) { not drawn.faults.has(other.name) }
    }
  }
}

// Returns what keeps a step from being drawn, or a piece from being notched, in the first size
// where something does.
pub fn Pattern.obstacle(self, step: Str) -> Impossible? {
  claim (result is none) == @is_sound(step)
  claim if result is some(cause) { @bears_out(cause) }

  var needed: List<Text> = [step]
  needed += @draft.notches_for(step)
  for size, drawn in @drawings {
    for name in needed {
      if drawn.faults.get(name) is some(fault) {
        return Impossible { size: @size_name(size), fault }
      }
    }
  }

  none
}

// Returns a piece to export in one size, or fails if it can't be drawn and notched in every size.
pub fn Pattern.finished(self, piece: Str, size: Size) -> Shape {
  require size < @drawings.size
  proved require @draft.has_step(piece, :piece)
  claim never panics
  claim succeeds == @is_sound(piece)
  claim if fails Impossible(cause) { @bears_out(cause) }
  claim if succeeds {
    @drawings[size].pieces.get(piece) is some(shape) and identical(result, shape)
  }

  if @obstacle(piece) is some(impossible) { fail impossible }
  @drawings[size].pieces.get(piece) else panic("a piece without a fault has been drawn")
}
