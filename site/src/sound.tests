import test_tabs { open_tab }
import ./rules/fixtures { quiet_shift }
import ./rules/vector { Vector }

test "news is heard once, in the tick that it happens" {
  var shift = quiet_shift()
  shift.announce(:done(:sniff), Vector {})
  expect tones_for(shift).map(tone => tone.from) == [587.0, 784.0]
  shift.advance()
  expect tones_for(shift).is_empty()
}

test "the sound stays off after a reload" with test_tabs {
  tab = open_tab("/")
  tab.click("Turn the sound off")
  tab.reload()
  tab.click("Turn the sound on")
  expect tab.is_visible("Turn the sound off")
}
