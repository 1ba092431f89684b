// The three crops' shapes: ears of grain, a haystack and a tulip.
import ./drawing { Spot }
import ./rules/crop { Crop }

// Each path starts from the plant's foot, and all its steps are relative.
table heads(crop: Crop) -> Str {
  :grain  => "m0-12q-5-5 0-13q5 8 0 13zm-5 3q-7-3-6-12q8 4 6 12zm10 0q7-3 6-12q-8 4-6 12z"
  :hay    => "m-11 0q0-16 11-16t11 16z"
  :tulips => "m0-10q-8 0-7-13l4 4 3-5 3 5 4-4q1 13-7 13z"
}

table stems(crop: Crop) -> Str {
  :grain  => "l-5-9m5 9v-12m0 12l5-9"
  :hay    => "m0-16v-4m-4 18l1-7m7 7l-1-7"
  :tulips => "v-10m0 10q-2-5-7-7m7 7q2-5 7-7"
}

// The plants grow about their feet, which stay where they are.
pub view Plants(crop: Crop, feet: List<Spot>, size: F64 = 1.0) {
  starts = feet.map(foot => "M{(foot.x / size).to_fixed(1)} {(foot.y / size).to_fixed(1)}")

  <g class="plants {crop.name}" transform="scale({size})">
    <path class="heads" d={starts.map(start => start + heads(crop)).join("")}/>
    <path class="stems" d={starts.map(start => start + stems(crop)).join("")}/>
  </g>
}

pub view CropIcon(crop: Crop) {
  <svg class="crop-icon" viewBox="-13 -26 26 28" aria-hidden="true">
    <Plants crop={crop} feet={[Spot { x: 0.0, y: 0.0 }]}/>
  </svg>
}
