// Which files an export writes, and what it says about those that it leaves.
import server/scenarios { becomes_true, main_host, read_file, set_disk_fault, write_file }
import ./desks { square_keys }
import ./helpers { at, draft_of }
import ./pattern { Pattern }
import ./sample
import ./terminals { on_machine, press, screen, start, words_on }

test "the size that's shown is exported" with scenarios {
  on_machine(() => {
    press(start("--out paper"), "\x1b[Ce", "Exported Front, Back, Band to paper/skirt-12.csv")
    expect (read_file("paper/skirt-12.csv") else "").contains("Band,stitch,2,37.00,8.00,S")
    expect (read_file("paper/skirt-12.svg") else "").contains("Band, size 12")
  })
}

test "a piece isn't exported until its impossible step is fixed" with scenarios {
  on_machine(() => {
    // Size 20 gets hips that are lower than its hem, and size 8 is exported.
    program = start("")
    press(program, "\x1b[D\x1b[Dm\t\t\x1570\r\x1b[C\x1b[Ce", "Exported Band to")
    expect screen(program).contains("Front can't be exported.")
    expect not (read_file("patterns/skirt-8.csv") else "Front").contains("Front")
    press(program, "ue", "Exported Front, Back, Band")
  })
}

test "with no piece to export, nothing is written" with scenarios {
  on_machine(() => {
    press(start("coat.json"), "e", "There's no piece to export yet.")
    expect read_file("patterns/coat-8.csv") is none
  })
}

test "an export that writes nothing names the files of an earlier one, and keeps them"
    with scenarios {
  on_machine(() => {
    program = start("c.json")
    press(program, square_keys + "e", "Exported Square")
    before = ["csv", "svg"].map(kind => read_file("patterns/c-8.{kind}"))
    reason =
      "Square can't be exported. Square is impossible in size 8: the allowance on AB is negative."

    press(program, "ABa-1\re", "patterns/c-8.csv is from an earlier export.")
    expect words_on(program).contains("patterns/c-8.svg") and words_on(program).contains(reason)
    expect ["csv", "svg"].map(kind => read_file("patterns/c-8.{kind}")) == before

    press(program, "\x1b[C", "Size 12")
    press(program, "e", "Square can't be exported.")
    expect words_on(program).contains(reason) and not words_on(program).contains("patterns")
  })
}

table Hindrance    | message: Str {
  no_piece         | "There's no piece"
  impossible_piece | "Gusset can't be"
  endless_reason   | "long long long"
  full_disk        | "The export failed"
}

fn hindered_draft(hindrance: Hindrance) -> Draft {
  name = if hindrance == :endless_reason { "long ".repeat(400) + "name" } else { "Gusset" }
  depth = if hindrance == :full_disk { "9" } else { "sqrt(70 - waist)" }
  corners = [at("A", "0", "0"), at("B", "9", "0"), at("C", "0", depth)]
  edges = "AB BC CA".words().map(helpers.line)
  if hindrance == :no_piece { return Draft.blank() }
  draft_of(corners[..] + edges + [helpers.piece(name, "AB BC CA")])
}

test "whatever stops an export, just the old files for that draft and size are named"
    with scenarios {
  (hindrance, page, kinds) = (each(Hindrance.all), each(0..4), each("", "csv", "svg", "csv svg"))
  on_machine(() => {
    left = kinds.words().map(kind => "paper/c-8.{kind}")
    for path in left + ["paper/c-12.csv", "paper/d-8.svg"] { write_file(path, "old") }
    write_file("c.json", hindered_draft(hindrance).to_json())
    program = start("c.json --out paper")
    if hindrance == :full_disk { set_disk_fault(:full) }

    program.type_text("\t".repeat(page) + "e")
    notes = left.map(path => "{path} is from an earlier export. ").join("")
    expect becomes_true(5s, () => words_on(program).contains(notes + hindrance.message))
    expect words_on(program).count("earlier") == left.size
    expect left.all(path => read_file(path) == "old")
  })
}

test "an export that fails halfway names the file that it didn't replace" with scenarios {
  is_hidden = each(false, true)
  on_machine(() => {
    for kind in ["csv", "svg"] { write_file("patterns/skirt-8.{kind}", "old") }
    program = start("")
    table_size = export.sheet(Pattern(sample.skirt()), 0).to_csv().size
    main_host().edit_disk(disk => {
      if is_hidden { disk.denied = ["patterns/skirt-8.svg"] } else { disk.free_bytes = table_size }
    })

    press(program, "e", "failed:")
    expect read_file("patterns/skirt-8.csv") != "old" and not words_on(program).contains(".csv")
    verb = if is_hidden { "is there, it's" } else { "is" }
    expect words_on(program).contains("patterns/skirt-8.svg {verb} from an earlier export.")
  })
}
