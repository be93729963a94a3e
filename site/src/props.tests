import colors

// The distance in Oklab, where equal steps look about equal.
fn difference(one: Prop, other: Prop) -> F64 {
  (light, green_red, blue_yellow) = in_oklab(one)
  (other_light, other_green_red, other_blue_yellow) = in_oklab(other)
  steps = [light - other_light, green_red - other_green_red, blue_yellow - other_blue_yellow]
  steps.sum(step => step * step).sqrt()
}

fn in_oklab(prop: Prop) -> (F64, F64, F64) {
  (colors.parse("{prop.color}") else panic("{prop.name} has no color")).to_oklab()
}

test "no two props have colors that are alike, least of all the ring, the ball and the boot" {
  once_alike = [Prop.ring, :ball, :boot]
  for one in Prop.all {
    for other in Prop.all.filter(other => other != one) {
      least = if once_alike.has(one) and once_alike.has(other) { 0.24 } else { 0.125 }
      expect difference(one, other) > least
    }
  }
}
