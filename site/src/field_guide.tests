import test_tabs { open_tab, role }
import ./core { Layer }

fn layer_of(band: Band) -> Layer {
  core = drill(specimen)
  core.layers[core.age_at(band.depth)]
}

test "each picture is cut where the specimen has that kind of band" {
  expect Band.all.all(band => layer_of(band).is_cold_at(band.depth) == band.is_winter)
  expect not layer_of(:winter).is_faint and layer_of(:faint).is_faint
  expect layer_of(:melt).summer == :melt and layer_of(:bubbles).summer == :bubbles
}

test "the faint winter is drawn dimmer than the plain one, whichever core is open" with test_tabs {
  tab = open_tab("/?core=thaw-9")
  brightness =
    [Band.winter, Band.faint].map(band => tab.color_at(role(:img, band.title), 40.0, 60.0).g)
  clear_ice = tab.color_at(role(:img, "A faint winter"), 2.0, 60.0).g
  expect brightness[0] > brightness[1] > clear_ice
}
