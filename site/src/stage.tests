import test_tabs

import ./player { color_of, open_page }
import ./rules/vector { vector }

with test_tabs

test "the wire is drawn where the hoop lies" {
  tab = open_page()
  wire = color_of(tab, vector(0.06, 0.008, 0.9))
  expect wire.a == 255 and wire.r < 70
  expect color_of(tab, vector(0.0, 0.0, 1.1)).a == 0
}
