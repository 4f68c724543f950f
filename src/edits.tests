// Random edits to darts and values that use sewn lengths, checked against a plain model whose steps
// have no order.
import random
import ./draft { Draft }
import ./drawing
import ./helpers { at, dart, draft_of, line, piece, seam, value }
import ./steps { Step }

const edges: List<Text> = ["AB", "CD", "EF"]

// A value, or a dart if it's on an edge. It comes to `base` and a hundredth of what it's `from`,
// which is a value or the sewn length of an edge.
data Amount { on: Text?, base: F64, from: Text? }

type Model { amounts: Map<Text, Amount> = Map() }

fn Model.sources(self, name: Str) -> List<Text> {
  if @amounts.get(name)?.from is some(from) { return [from] }
  @amounts.filter_map((each, amount) => if amount.on == name { copy each } else { none })
}

// Only `goal` may be part of a circle.
fn Model.leads_to(self, name: Str, goal: Str) -> Bool {
  @sources(name).any(next => next == goal or @leads_to(next, goal))
}

// It's none for a dart with a negative intake, and for all that depends on one.
fn Model.work_out(self, name: Str) -> F64? {
  var total = 0.0
  for next in @sources(name) { total += try @work_out(next) }
  amount = @amounts.get(name) else return 100.0 - total
  answer = amount.base + total / 100.0
  if amount.on is not none and answer < 0.0 { none } else { answer }
}

fn Amount.to_step(self, name: Str, tip: Str) -> Step {
  var formula = "{@base}"
  if @from is some(from) {
    formula += if edges.has(from) { " + sewn({from}) / 100" } else { " + {from} / 100" }
  }

  if @on is some(edge) { dart(name, edge, tip, formula) } else { value(name, formula) }
}

// Each edge is 100 long, and has a seam to measure it by, which needs a piece.
fn bare_edges() -> Draft {
  var list: List<Step> = [at("Z", "50", "200")]
  for edge in edges {
    (from, to) = (edge[..1], edge[1..])
    list += [at(from, "0", "0"), at(to, "100", "0"), line(edge), line("{to}Z"), line("Z{from}")]
    list += [piece("Gore {edge}", "{edge} {to}Z Z{from}"), seam("Seam {edge}", edge, edge, "0")]
  }

  draft_of(list)
}

fn expect_agreement(source: Draft, model: Model) {
  drawn = drawing.draw(source, source.chart.sizes[0])
  for name, amount in model.amounts {
    meant = model.work_out(name)
    expect drawn.faults.has(name) == (meant is none)
    if amount.on is none and meant is some(cm) { expect drawn.numbers[name].is_near(cm, 1e-9) }
  }

  for edge in edges {
    cm = model.work_out(edge) else continue
    expect F64(drawn.seams["Seam {edge}"].first.units).is_near(cm * 100.0, 0.55)
  }
}

test "sewn lengths count every dart, in any order of edits, and just circles are refused" (
  seed: u64,
) {
  var rng = random.new(seed), source = bare_edges(), model = Model {}
  for _ in 0..25 {
    slot = rng.between(1, 9)
    (name, tip) = ("n{slot}", "T{slot}")
    usable = edges[..] + model.amounts.keys().filter(each => model.amounts[each].on is none)
    var amount = Amount {
      on: if slot % 2 == 1 { copy edges[slot % 3] } else { none },
      base: if rng.chance(0.05) { -5.0 } else { F64(rng.between(1, 4)) },
      from: if rng.chance(0.7) { copy rng.choice(usable) } else { none },
    }

    if not source.has_point(tip) { source = source.with_step(at(tip, "{slot * 10}", "9")) }
    step = amount.to_step(name, tip)
    var changed = copy model
    changed.amounts[name] = amount
    source = (if source.position_of(name) is some(position) {
      source.with_step_replaced(position, step)
    } else {
      source.with_step(step)
    }) catch e {
      expect changed.leads_to(name, name)
        and e.message.starts_with("{name} can't depend on itself.")
      continue
    }

    expect not changed.leads_to(name, name)
    model = changed
    expect_agreement(source, model)
  }

  expect Draft.from_json(source.to_json()) == source
}
