import ./order_helpers { marlowe, marlowe_count, reading }
import ./plan { read_plan }

test "windows that are numbered in brackets aren't passed over as a note" {
  (start, count) = each(("Floor 7: Orchid", 4), ("Floor 7: Orchid windows", 4), ("Floor 7", 9))
  for note in ["(windows 1-2)", "(window 1)", "[W1, W3]", "(1 - 2)", "(1, 2)", "# 1 and 2"] {
    expect reading("{start} {note}", marlowe) is none
  }

  for note in ["({count} windows)", "({count})", "(window 2 is cracked)", "(555 0142)", "(9:15)"] {
    expect marlowe_count("{start} {note}") == count
  }
}

expect marlowe_count("Floor 7: all except stairs (not Orchid either)") is none
expect marlowe_count("Floor 7 (suite 701)") is none

test "a line isn't read if a note may narrow it to an office, or leave one out" {
  start = each("Floor 7", "Floors 5-7: all", "Floor 7 except stairs", "701-702 except 702 window 1")
  for words in ["", "and ", "for ", "also skip ", "not "] {
    for office in ["Orchid", "701", "suite 701", "the Orchid Health offices"] {
      expect reading("{start} ({words}{office})", marlowe) is none
      expect reading("{start} # {words}{office}", marlowe) is none
    }
  }

  plain = reading(start, marlowe)
  expect plain is not none and reading("{start} (Atlas has the key)", marlowe) == plain
}

test "a note may name an office, if that can't change what's ordered" {
  expect marlowe_count("Floor 7 except Orchid (Orchid is closed)") == 5
  expect marlowe_count("Floor 7: Orchid except window 1 (ask Orchid)") == 3
  expect marlowe_count("Floor 7: Orchid (ask at Orchid first), Tidewater") == 8
}

expect reading("1: Acme (west)", read_plan("1: Acme (east) 1-3, Acme (west) 4-6").building) is none
