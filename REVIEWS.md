# Reviews

## 2027-01-08, at 0a2d6a4

I tried about 250 wordings of the three texts by hand, and 140,000 random lines, which gave no panic. In Chromium, on the built page, I tried billing and unbilling, double clicks, a suggested slide over billed extras, **Clear them** and its Undo, two tabs, a reload, editing the building under adjustments, a tower's statement printed to PDF, and facades of up to 30,000 windows. No proved rule failed. Each bug below was seen in Chromium.

### Bugs, worst first

In the first three, the line's own caption lists the wrong office, but nothing warns of it, and the strip says "Nothing more to check".

1. **A range of suites also takes any tenant, on any floor, whose name has a number in that range.**
   - Input: building `Floor 3: 301 Acme 1-3, 350 Bolt 4-6, 380 Cove 7-9` and `Floor 5: 501 Fitness 360 1-4, 502 Dune 5-9`, order `Suites 301-380`, log `Drops 1-9: all`.
   - Right: 9 to bill and 9 extra. Fitness 360 is suite 501, which nobody ordered.
   - Seen: 13 ordered, 13 to bill and 5 extra.
   - It also underbills: `Floors 3-5 except suites 350-380` gives 8 to bill, and should give 12. `Suites 20-24` likewise orders `Suite 30 Century 21`.

2. **One office that's misnamed is ordered as two.**
   - Input: the sample's building, order `Floor 4: Pixel Dental`, log `Drops 1-15: all`.
   - Right: the line can't be read, since no office is called that. It names one tenant, so it can't mean two.
   - Seen: 7 to bill, for all of 402 Pixel Forge and all of 401 Juniper Dental.
   - So does a number beside the wrong name, as when a tenant has moved. `Suite 701 - Tidewater` bills 8, for 701 and 702. `Suite 701 Northwind` bills 28, on three floors. README.md says that a number and a name side by side name an office once. (With a comma, `701, Tidewater` is rightly two offices.)

3. **Part of a name orders several tenants if their names differ only by a number.**
   - Input: building `Floor 5: 501 Studio 54 1-4, 502 Studio 60 5-8`, order `Floor 5: Studio`, log `Drops 1-8: all`.
   - Right: the line can't be read. README.md says that part of a name will do if only one tenant has it, and `Acme` is refused between Acme North and Acme South.
   - Seen: 8 to bill, for both tenants.

4. **An order that's written by suite makes every step and keystroke take seconds.**
   - Input: 50 floors of ten offices with four windows each, as in `Floor 1: 101 Bolt Dental 1-4, 102 Cove Dental 5-8, …`. The order has a line for each of the 500 offices, and the log has `Drop 1: 50-2` to `Drop 40: 50-2`. Excuse a window, undo that, and type `Drops 1-40: 1` on a new line in the log's editor.
   - Right: README.md says that a step takes up to a second at 2,000 windows, and the first row shows that it can.
   - Seen:

     | The order's lines | Excuse | Undo | Typing that one line |
     |-|-|-|-|
     | `Floor 1: 101` | 0.3 s | 0.3 s | 2 s |
     | `Suite 101` | 2.3 s | 2.1 s | 26 s |
     | `Bolt Dental, Suite 101` | 5.0 s | 4.9 s | 60 s |

### For the owner to decide

These may be deliberate, but each can give a wrong bill. Unless it says otherwise, the building is the sample's.

- **Editing the building moves billed extras to another office, with no notice.** With `Floors 1-4: Acme 1-6, Stairs 7, Bolt 8-12`, order `Floors 1-4: Bolt` and log `Drops 1-12: all`, bill the 4 extras in Stairs. Then correct the building to `Acme 1-7, Stairs 8, Bolt 9-12`. The statement now bills `Floor 4, drop 7: Acme` and three more of Acme's, and no stairs. README.md says that a choice stays with its floor and column, but only the lists' editors say that adjustments carry over.
- **README.md lists five wordings with a second meaning, and there are more.** None of these gets a warning:

  | Line | Is read as |
  |-|-|
  | `Suite 701 and stairs` | Suite 701, and the stairs on all nine floors |
  | `Drop 5: 9-6 #4` | Floor 4 cleaned too, though `# 4` is a note |
  | `Drop 5: 9-6 done on the 4th` | Floor 4 cleaned too |
  | `Drop 1 - 4 done` | One window, though `Drop 1 to 4 done` is four drops |
  | `Drop 8: all but bottom` | Nothing skipped, since that drop ends at floor 1 and "bottom" is G |

- **The gaps that README.md names are still there.** The worst are `7. 1-4`, which orders 60 windows, and `Mon 9-5 drop 4 done`, which logs the whole drop. `Drop 5: 9-1 (4 locked)` logs floor 4 as cleaned, and `Ground: 1-5, and 8-12` makes an office called "and".
