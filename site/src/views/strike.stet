// What a pencil mark looks like, wherever it's drawn.
import ../rules/charge { Material }

// The material's initial, struck through. It's 40 units wide, with its middle at 0, 0.
pub view Strike(material: Material) {
  <g class="strike {material.name}">
    <rect x="-19" y="-19" width="38" height="38" rx="9"/>
    <path d="M-17 17 17-17"/>
    <text>{material.label.first_bytes(1)}</text>
  </g>
}
