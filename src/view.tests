import ./driver { Driver }
import ./samples { slope }

test "the summary gives the line's main figures" {
  expect Driver(slope())
    .shows("Water 1100.000 m Top at 129.388 m 584.20 kg on the seabed 1 warning")
}
