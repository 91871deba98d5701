// The cricket itself. It stands at the origin and faces right.
import ./pose { Pose }

const wing_outline = "M0 0C-30 -22 -120 -22 -168 4C-120 22 -40 22 0 0Z"

const wing_veins =
  "M-6 0L-150 3M-30 0L-62 -13M-60 1L-96 -13M-92 2L-126 -8M-36 1L-66 14M-72 2L-104 15"

pub view Toy(pose: Pose, is_asleep: Bool) {
  <ellipse class="shadow" cy="2" rx="135" ry="9"/>
  <path
    class="leg far"
    d="M0 -55L-48 -132L-74 -4h-14M40 -50L30 -26L44 -4h12M66 -55L104 -34L116 -4h12"
  />
  <g class="body" transform="translate(0 {-pose.bob}) rotate({pose.rock} 0 -55)">
    if pose.rings is some(spread) { <Rings spread={spread}/> }
    <Key angle={pose.works / 2.0}/>
    <Abdomen/>
    <Wing angle={pose.wing}/>
    <Wing angle={pose.wing * 0.45 - 4.0}/>
    <Head sway={pose.rock * 3.0} is_asleep={is_asleep}/>
    <Thorax angle={pose.works}/>
  </g>
  <Legs/>
}

view Rings(spread: F64) {
  <path
    class="rings"
    d="M-24 -14A28 28 0 0 1 14 -24M-38 -22A44 44 0 0 1 22 -38M-52 -30A60 60 0 0 1 30 -52"
    transform="translate(-30 -125) scale({0.7 + spread})"
    opacity={1.0 - spread}
  />
}

view Key(angle: F64) {
  <rect class="brass" x="48" y="-130" width="7" height="32" rx="2"/>
  <path
    class="brass"
    d="M0 -5C8 -22 32 -19 32 0S8 22 0 5C-8 22 -32 19 -32 0S-8 -22 0 -5ZM12 0a6 6 0 1 0 12 0a6 6 0 1 0 -12 0ZM-24 0a6 6 0 1 0 12 0a6 6 0 1 0 -12 0Z"
    transform="translate(51.5 -134) scale({max(angle.to_radians().cos().abs(), 0.12)} 1)"
  />
}

view Abdomen() {
  <path class="shell" d="M40 -94C-20 -104 -104 -96 -116 -62C-104 -28 -20 -22 40 -40Z"/>
  <path
    class="seam"
    d="M-92 -85q-8 23 0 46M-68 -93q-10 31 0 61M-42 -97q-10 35 0 67M-14 -98q-10 35 0 67"
  />
  for x in [-85, -60, -34] { <circle class="rivet" cx={x} cy="-46" r="2"/> }
}

view Wing(angle: F64) {
  <g class="wing" transform="translate(36 -94) rotate({angle})">
    <path d={wing_outline}/>
    <path class="veins" d={wing_veins}/>
  </g>
}

view Thorax(angle: F64) {
  <rect class="shell" x="20" y="-104" width="62" height="70" rx="22"/>
  <circle class="porthole" cx="51" cy="-70" r="22"/>
  <g transform="translate(46 -66) rotate({angle / 4.0})"><Gear/></g>
  <g transform="translate(60 -79) scale(0.5) rotate({-angle / 2.0})"><Gear/></g>
}

view Gear() {
  <circle class="teeth" r="11.46"/>
  <circle class="spokes" r="9"/>
  <path class="spokes" d="M-9 0H9M0 -9V9"/>
}

view Head(sway: F64, is_asleep: Bool) {
  <g transform="translate(106 -100) rotate({sway})">
    <g class="feelers" class.drooping={is_asleep}>
      <path d="M-4 0C-8 -50 4 -90 36 -108M4 2C12 -40 36 -68 70 -72"/>
      <circle class="brass" cx="36" cy="-108" r="4"/>
      <circle class="brass" cx="70" cy="-72" r="4"/>
    </g>
  </g>
  <ellipse class="shell" cx="103" cy="-74" rx="30" ry="32"/>
  <path class="seam" d="M112 -55q8 3 14 -4"/>
  if is_asleep {
    <path class="lid" d="M100 -80q11 11 22 0"/>
  } else {
    <circle class="eye" cx="111" cy="-80" r="12.5"/>
    <circle class="pupil" cx="114" cy="-80" r="6.5"/>
    <circle fill="white" cx="116" cy="-83" r="2.2"/>
  }
}

view Legs() {
  <path class="leg" d="M-70 -126L-98 0h-16M34 -40L14 -22L22 0h13M66 -40L86 -24L88 0h14"/>
  <path class="spurs" d="M-80 -80l-9 2M-84 -62l-9 2M-88 -44l-9 2M-92 -26l-9 2"/>
  <path class="shell" d="M14 -46C0 -30 -44 -58 -75 -123L-66 -130C-16 -106 28 -66 14 -46Z"/>
  <path class="seam" d="M-8 -63L-52 -108"/>
  <circle class="brass" cx="2" cy="-53" r="6"/>
  <circle class="brass" cx="-70" cy="-126" r="7"/>
  <circle class="brass" cx="14" cy="-22" r="4"/>
  <circle class="brass" cx="86" cy="-24" r="4"/>
}
