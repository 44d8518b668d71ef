test "each house is read by the name that links give it" {
  names = ["cottage", "farm", "inn", "rectory", "villa", "grange", "hall", "manor"]
  expect names.filter_map(name => Link.read(name, "1")?.house) == House.all
  expect Link.read(each("", "castle", "Farm", "farm ", "Tallow Farm", "1"), "1") is none
}

test "a deal is digits alone, from 0 to 4294967295" {
  expect Link.read("farm", "0")?.deal == 0 and Link.read("farm", "4294967295")?.deal == 4294967295
  expect Link.read("farm", "{"0".repeat(40)}41")?.deal == 41
  for deal in ["", "-1", "-0", "+1", " 1", "1 ", "2.5", "1e3", "0x10", "1_0", "٣", "4294967296"] {
    expect Link.read("farm", deal) is none
  }

  expect Link.read("farm", "18446744073709551617") is none
}
