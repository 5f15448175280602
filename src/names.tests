// The rules for a table's own names are tested by reading tables, in sheet.tests.
import ./sheet { parse }

test "a control character doesn't pass for a space in a style that's looked up" {
  site = parse("grave,silver pin\nA,x\n")
  expect find_styles(site, [
    each("silver\tpin", "silver\t  pin", "silver\n\u{a0}pin"),
  ]) fails UnknownName { noun: "style", .. }
}

test "a grave is found as the table's names are matched" {
  site = parse("grave,styles\n12a,\n12A,\nT\u{e9} 4,\n")
  expect find_grave(site, "12A") == 1 and find_grave(site, " Te\u{301}\u{a0} \u{ad}4\t") == 2
  expect find_grave(site, each("12", "t\u{e9} 4", "T\u{e9}\t  4")) fails UnknownName {
    noun: "grave",
    ..,
  }
}
