import test_tabs { css, open_tab }
import ./core { drill }
import ./sites { Label }

test "each winter is drawn brighter than the autumn beneath it" with test_tabs {
  tab = open_tab("/")
  core = drill(Label { site: :halcyon, number: 1 })
  lens = Lens.whole(core.length(), tab.bounding_box(css("#ice")).width)
  for layer in core.layers[..6] {
    winter = tab.color_at(css("#ice"), lens.x_of(F64(layer.midwinter())), 200.0)
    autumn = tab.color_at(css("#ice"), lens.x_of(F64(layer.bottom)), 200.0)
    expect winter.g > autumn.g + 25
  }
}
