// What the materials look like, wherever they're drawn.
import ../rules/charge { Material }

pub fn flooring_name(material: Material?) -> Text { material?.name else "unknown" }

// One tile, 100 units wide, with its middle at 0, 0.
pub view Flooring(material: Material?) {
  <g class="flooring" data-material={flooring_name(material)}>
    match material {
      some(:carpet) => <Carpet/>
      some(:wood) => <Wood/>
      some(:metal) => <Metal/>
      none => <Unknown/>
    }
  </g>
}

// Each tuft is a dash of no length, with a round cap.
view Carpet() {
  <rect x="-50" y="-50" width="100" height="100" fill="#9c2f4c"/>
  <g fill="none" stroke-linecap="round" stroke-dasharray="0 20">
    <path d="M-45-45h81M-45-25h81M-45-5h81M-45 15h81M-45 35h81" stroke="#b8435f" stroke-width="7"/>
    <path d="M-35-35h81M-35-15h81M-35 5h81M-35 25h81M-35 45h81" stroke="#842540" stroke-width="7"/>
  </g>
}

view Wood() {
  <rect x="-50" y="-50" width="100" height="100" fill="#a8743c"/>
  <path d="M-50-25h70v25h-70zM-15 25h65v25h-65zM-20-50h70v25h-70z" fill="#b68146"/>
  <path
    d="M-42-38h14M0-41h36M-36-12h40M28-15h14M-18 12h52M-44 39h20M2 36h30"
    stroke="#956433"
    stroke-width="1.5"
    stroke-linecap="round"
  />
  <path
    d="M-50-25h100M-50 0h100M-50 25h100M-20-50v25M20-25v25M-30 0v25M-15 25v25"
    stroke="#734a22"
    stroke-width="2"
  />
}

view Metal() {
  <rect x="-50" y="-50" width="100" height="100" fill="#64778f"/>
  <path d="M-50 20 20-50h26L-50 46z" fill="#7387a0"/>
  <rect
    x="-45"
    y="-45"
    width="90"
    height="90"
    rx="4"
    fill="none"
    stroke="#8fa3ba"
    stroke-width="2"
  />
  <path
    d="M-35-35h0M35-35h0M-35 35h0M35 35h0"
    stroke="#414f63"
    stroke-width="10"
    stroke-linecap="round"
  />
  <path
    d="M-36-36h0M34-36h0M-36 34h0M34 34h0"
    stroke="#c5d3e3"
    stroke-width="6"
    stroke-linecap="round"
  />
}

view Unknown() {
  <rect x="-50" y="-50" width="100" height="100" fill="#131a33"/>
  <rect
    x="-43"
    y="-43"
    width="86"
    height="86"
    rx="8"
    fill="none"
    stroke="#56659c"
    stroke-width="2"
    stroke-dasharray="7 6"
  />
}

// A tile by itself, as a picture beside some words.
pub view Swatch(material: Material?) {
  <svg class="swatch" viewBox="-50 -50 100 100" aria-hidden="true">
    <Flooring material={material}/>
  </svg>
}
