// The size chart, which has the body measurements of each size or client.
import json { Json }
import unicode
import ./names
import ./refusal { refusal }

pub type Centimetres = Decimal(2)
pub type Measurement = Centimetres where 0 <= it <= 10_000

// A standard size or a client. A measurement that hasn't been taken is left out.
pub data Body { name: Text, measured: Map<Text, Measurement> }

pub data Chart { measurements: List<Text>, sizes: List<Body> }

pub Chart is Json

pub fn Chart.standard() -> Chart {
  Chart {
    measurements: ["waist", "hip", "hip_depth", "skirt_length"],
    sizes: [
      standard_size("8", 64, 88, 20, 56),
      standard_size("12", 72, 96, 20.6, 58),
      standard_size("16", 80, 104, 21.2, 60),
      standard_size("20", 92, 115, 22, 62),
      standard_size("Ada", 69.5, 103, 22.5, 66),
    ],
  }
}

fn standard_size(
  name: Str,
  waist: Measurement,
  hip: Measurement,
  hip_depth: Measurement,
  skirt_length: Measurement,
) -> Body {
  var measured = Map<Text, Measurement>()
  measured["waist"] = waist
  measured["hip"] = hip
  measured["hip_depth"] = hip_depth
  measured["skirt_length"] = skirt_length
  Body { name, measured }
}

// Fails with the first thing that's wrong with the chart.
pub fn Chart.check(self) {
  if @sizes.is_empty() { fail refusal("A draft needs at least one size.") }

  var measurements = Set<Text>()
  for name in @measurements {
    names.check_word(name)
    if not measurements.add(name) { fail refusal("The name {name} is taken.") }
  }

  // A size's name goes into the names of its exported files, and some disks ignore case.
  var keys = Set<Text>()
  for body in @sizes {
    names.check_title(body.name)
    if body.name.has('/') { fail refusal("A size's name can't have a slash.") }
    if not keys.add(unicode.name_key(body.name)) {
      fail refusal("There's already a size called {body.name}.")
    }

    for name, _ in body.measured {
      if not measurements.has(name) {
        fail refusal("Size {body.name} has {name}, which isn't one of the measurements.")
      }
    }
  }
}

// Returns the measurement as a tailor would write it, or nothing if it hasn't been taken.
pub fn Body.written(self, measurement: Str) -> Text {
  amount = @measured.get(measurement) else return ""
  amount.text().without_trailing_zeros()
}
