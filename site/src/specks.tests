import ./core { drill }
import ./sites { Label, Site }

fn sum_of(specks: [Speck]) -> Text {
  specks.sum(speck => speck.depth + speck.across + speck.radius).to_fixed(2)
}

test "a link shows the same bubbles and ash as it always did, at each site" {
  (site, bubbles_sum, ash_sum) = each(
    (Site.halcyon, "1141257.21", "2363618.94"),
    (Site.thaw, "2003739.16", "3980968.56"),
    (Site.windscour, "4441065.32", "5337771.31"),
    (Site.farthest, "9711840.99", "8223024.60"),
  )
  ice = Ice(drill(Label { site, number: 2027 }))
  expect sum_of(bubbles(ice)) == bubbles_sum and sum_of(ash(ice)) == ash_sum
}
