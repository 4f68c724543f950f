import ./helpers { value }
import ./sample
import ./step_fields

test "a field shows a value's amount just when its step would use that value" {
  name = each("hem", "fold", "min", "max", "sqrt", "dist", "across", "down", "sewn")
  source = sample.skirt().with_step(value(name, "4"))
  drawn = drawing.draw(source, source.chart.sizes[0])
  for step in source.steps {
    blank = step_fields.fields_of(step)
    for i in 0..blank.size {
      var typed = copy blank
      typed[i].text = name
      made = step_fields.filled(step, typed) catch _ { continue }
      is_used = made.needs().any(need => need.name == name and need.kind == :number)
      expect (preview(typed[i], drawn, source) == "= 4.00") == is_used
    }
  }
}
