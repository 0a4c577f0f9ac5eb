// The names and colors that tell the larvae apart, by their positions in the brood.
table Sibling | label: Str | color: Literal {
  pip         | "Pip"      | "#ff9ec4"
  moss        | "Moss"     | "#a5e06b"
  bea         | "Bea"      | "#c3a6ff"
  odo         | "Odo"      | "#6fdcf5"
  fig         | "Fig"      | "#ffb066"
  una         | "Una"      | "#f5ec6e"
}

pub fn name(larva: Size) -> Text { Sibling.all[larva].label }

pub fn color(larva: Size) -> Literal { Sibling.all[larva].color }
