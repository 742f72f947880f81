import ./cards { parse_card }
import ./samples { layout_of, rival_sample, slots_of, your_sample }

test "a layout needs fourteen different cards and one gap" {
  expect Layout.of(slots_of(your_sample))?.gap == 12
  expect Layout.of(slots_of(your_sample.replace("--", "2s"))) is none
  expect Layout.of(slots_of(your_sample.replace("Ks", "--"))) is none
  expect Layout.of(slots_of(your_sample.replace("Ks", "6h"))) is none
}

test "a slide fills one row and leaves another short" {
  var layout = layout_of(your_sample)
  layout.expose(1)
  layout.slide(9)
  expect layout.slots == slots_of("Ks Kh Kd 4c 4s  Ah Jh 8h 3h --  9s 9d 9c 2c 6h")
  expect layout.gap == 9 and layout.strength(2).name() == "Three nines"
}

test "a card that lands in an exposed gap is stuck there" {
  var layout = layout_of(your_sample)
  layout.expose(3)
  layout.slide(9)
  layout.slide(12)
  layout.swap(12, 9)
  layout.arrange(slots_of(your_sample))
  expect layout.slots[12] == parse_card("9c")
}

test "arranging reaches the wanted order, but brings in no other card" {
  var layout = layout_of(your_sample)
  wanted = slots_of("-- 6h 2c 9d 9s  9c 3h 8h Jh Ah  4s 4c Kd Kh Ks")
  layout.arrange(wanted)
  expect layout.slots == wanted and layout.gap == 0
  layout.arrange(slots_of(rival_sample))
  expect layout.slots.all(content => wanted.has(content))
}
