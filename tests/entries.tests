import subtotals { SubtotalMap }
import ./shops { empty_sales }

test "set replaces an amount, and add adds to it" {
  var sales = empty_sales()
  expect sales.get(["Lille", "Jan 1"]) is none
  sales.add(["Lille", "Jan 1"], 5)
  sales.add(["Lille", "Jan 1"], 7)
  expect sales.get(["Lille", "Jan 1"]) == 12
  sales.set(["Lille", "Jan 1"], -3)
  expect sales.get(["Lille", "Jan 1"]) == -3 and sales.entry_count() == 1
}

test "an entry of zero stays until it's removed" {
  var sales = empty_sales()
  sales.set(["Nice", "Feb 1"], 4)
  sales.add(["Nice", "Feb 1"], -4)
  expect sales.get(["Nice", "Feb 1"]) == 0 and sales.entry_count() == 1
  expect sales.remove(["Nice", "Feb 1"]) == 0
  expect sales.remove(["Nice", "Feb 1"]) is none and sales.entry_count() == 0
}

test "a key has to name one detailed member of each dimension, in order" {
  var sales = empty_sales()
  expect sales.set(["Lille"], 1) fails :wrong_key_size(2, 1)
  expect sales.add(["North", "Jan 1"], 1) fails :unknown_member("shop", "North")
  expect sales.get(["Jan 1", "Lille"]) fails :unknown_member("shop", "Jan 1")
  expect sales.remove(["Lille", "Jan"]) fails :unknown_member("day", "Jan")
  expect sales.entry_count() == 0
}

test "any Int can replace any other, but add can't leave that range" {
  var sales = empty_sales()
  sales.set(["Lille", "Jan 1"], Int.max_value())
  expect sales.add(["Lille", "Jan 1"], 1) fails :amount_out_of_range
  expect sales.get(["Lille", "Jan 1"]) == Int.max_value()
  sales.set(["Lille", "Jan 1"], Int.min_value())
  expect sales.add(["Lille", "Jan 1"], -1) fails :amount_out_of_range
  expect sales.remove(["Lille", "Jan 1"]) == Int.min_value()
}

test "a map with no dimensions has room for one entry" {
  var single = SubtotalMap.new([])
  single.add([], 2)
  single.add([], 3)
  expect single.get([]) == 5
}
