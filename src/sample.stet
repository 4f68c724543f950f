// A sample skirt: half a front, half a back and half a waistband, with a dart in each panel.
import json
import ./chart { Chart }
import ./draft { Draft }
import ./steps { Step }

const skirt_steps: [u8] = embed "skirt_steps.json"

pub fn skirt() -> Draft {
  Draft.of(Chart.standard(), json.decode_strict<List<Step>>(skirt_steps)) catch _ {
    panic("the sample is a sound draft")
  }
}
