// Larvae and ants, each drawn around its own center. They take their color from `--larva`.
import ../rules/larva { Larva, maturity }

// Each segment's x, y and radius, from the tail to the neck.
const segments = [(-31, 0, 8), (-23, 6, 11), (-11, 8, 13), (2, 7, 14), (14, 3, 14)]

pub view Creature(larva: Larva) {
  if larva.has_hatched() {
    <path class="husk" d="M-46 12 l7 6 l5 -8 l5 9 l6 -4 q-2 13 -13 12 q-10 -2 -10 -15Z"/>
    <g class="newborn"><Ant/></g>
  } else {
    <g class="growing" style.scale={0.68 + 0.42 * F64(larva.growth) / F64(maturity)}><Grub/></g>
  }
}

view Grub() {
  <g class="grub">
    for index, (x, y, radius) in segments key index {
      <circle class="segment" class.scarf={index == segments.size - 1} cx={x} cy={y} r={radius}/>
    }
    <circle class="segment" cx="24" cy="-3" r="13.5"/>
    <path class="cheeks" d="M17 1 h0.1 M33 1 h0.1"/>
    <path class="eyes" d="M20 -6 v1 M30 -6 v1"/>
    <path class="smile" d="M22 0 q3 3.5 6 0"/>
  </g>
}

pub view Ant() {
  <path
    class="limbs"
    d="M-2 4 l-11 6 l-5 12 M1 4 l1 9 l-3 10 M4 4 l10 7 l4 11 M19 -13 l1 -10 l-7 -3 M25 -13 l5 -9 l7 1"
  />
  <ellipse class="shell" cx="-21" cy="0" rx="16" ry="11.5"/>
  <ellipse class="shell" cx="2" cy="1" rx="9.5" ry="7"/>
  <circle class="shell" cx="21" cy="-5" r="11.5"/>
  <path class="eyes" d="M19 -8 v1 M27 -8 v1"/>
  <path class="smile" d="M20 -2 q3 3.5 6 0"/>
}

pub view Sparks() {
  for spark in 0..12 {
    <g transform="rotate({spark * 30})" style.--delay="{spark % 3 * 120}ms">
      <path class="spark" d="M0 -9 Q1 -1 9 0 Q1 1 0 9 Q-1 1 -9 0 Q-1 -1 0 -9Z"/>
    </g>
  }
}
