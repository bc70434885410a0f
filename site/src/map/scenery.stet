// The map's drawings. Each building stands just behind the origin, where people gather.
import ../rules/parts { PlaceKind, map_height, map_width }

const trees: List<(Int, Int)> = [
  (14, 30), (30, 20), (24, 48), (48, 32), (92, 18), (176, 22), (305, 20), (386, 26), (390, 150),
  (376, 168), (12, 170), (104, 268), (222, 262), (240, 272), (228, 228), (14, 270),
]

pub view Countryside() {
  <rect width={map_width} height={map_height} fill="#cfe0a8"/>
  <path d="M0 0H210C170 40 90 30 70 70S20 90 0 110Z" fill="#c2d899"/>
  <path d="M400 110C350 130 370 180 300 195S200 250 170 280H400Z" fill="#c2d899"/>
  <ellipse cx="205" cy="128" rx="125" ry="66" fill="#d9e6b6"/>
  for index, tree in trees key index { <Tree x={tree.0} y={tree.1}/> }
}

view Tree(x: Int, y: Int) {
  <g transform="translate({x} {y})">
    <rect x="-1" y="-5" width="2" height="6" fill="#7a5a3a"/>
    <circle cy="-9" r="6.5" fill="#7fae63"/>
    <circle cx="-2" cy="-11" r="3.5" fill="#97c279"/>
  </g>
}

pub view Building(kind: PlaceKind) {
  <ellipse cy="-2" rx="24" ry="10" fill="#eadfbd"/>
  match kind {
    :home => <House roof="#c9a24a"/>
    :store => {
      <House roof="#b9593f"/>
      <path d="M-14 -15H14" stroke="#fffaf0" stroke-width="4"/>
      <path d="M-14 -15H14" stroke="#c8372d" stroke-width="4" stroke-dasharray="4"/>
    }
    :workshop => {
      <rect x="5" y="-34" width="5" height="12" fill="#6b625a"/>
      <House roof="#59616d"/>
    }
    :tavern => {
      <path d="M12 -16H23M19 -16V-13" stroke="#5b4128"/>
      <rect x="16" y="-14" width="6" height="6" rx="1" fill="#e0a52f"/>
      <House roof="#8a3f52"/>
    }
    :temple => {
      <path d="M-4 -24V-32L0 -40L4 -32V-24Z" fill="#4f6398"/>
      <House roof="#6b7fb3"/>
    }
    :tower => {
      <path d="M-10 -4V-35H-6V-31H-2V-35H2V-31H6V-35H10V-4Z" fill="#9b988f"/>
      <path d="M-4 -4V-11A4 4 0 0 1 4 -11V-4Z" fill="#5b4128"/>
      <rect class="pane" x="-1.5" y="-26" width="3" height="6"/>
    }
    :outdoors => {
      <Tree x={-13} y={-6}/>
      <Tree x={0} y={-11}/>
      <Tree x={13} y={-6}/>
    }
    :waterside => {
      <path d="M-30 -14C-30 -30 -4 -34 16 -30S44 -14 28 -8S-30 -2 -30 -14Z" fill="#86bcd6"/>
      <path d="M0 -2V-22" stroke="#8d6842" stroke-width="8" stroke-dasharray="3 0.6"/>
      <path d="M9 -18H25L22 -14H12Z" fill="#6d4a2b"/>
      <path d="M17 -19V-30L24 -19Z" fill="#fffaf0"/>
    }
  }
}

view House(roof: Literal) {
  <rect x="-13" y="-19" width="26" height="15" fill="#fbf3df" stroke="#b9a880" stroke-width="0.6"/>
  <path d="M-16 -18L-10 -29H10L16 -18Z" fill={roof}/>
  <rect x="-2.5" y="-12" width="5" height="8" fill="#6d4a2b"/>
  <rect class="pane" x="-10" y="-13" width="4.5" height="4.5"/>
  <rect class="pane" x="5.5" y="-13" width="4.5" height="4.5"/>
}
