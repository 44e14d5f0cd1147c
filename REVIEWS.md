# Reviews

## 2027-01-08, at 0a2d6a4

I tried about 250 wordings of the three texts by hand, and 140,000 random lines, which gave no panic. In Chromium, on the built page, I tried billing and unbilling, double clicks, a suggested slide over billed extras, **Clear them** and its Undo, two tabs, a reload, editing the building under adjustments, a tower's statement printed to PDF, and facades of up to 30,000 windows. No proved rule failed. Each bug below was seen in Chromium.

### Bugs, worst first

In the first three, the line's own caption lists the wrong office, but nothing warns of it, and the strip says "Nothing more to check".

1. **A range of suites also takes any tenant, on any floor, whose name has a number in that range.**
   - Input: building `Floor 3: 301 Acme 1-3, 350 Bolt 4-6, 380 Cove 7-9` and `Floor 5: 501 Fitness 360 1-4, 502 Dune 5-9`, order `Suites 301-380`, log `Drops 1-9: all`.
   - Right: 9 to bill and 9 extra. Fitness 360 is suite 501, which nobody ordered.
   - Seen: 13 ordered, 13 to bill and 5 extra.
   - It also underbills: `Floors 3-5 except suites 350-380` gives 8 to bill, and should give 12. `Suites 20-24` likewise orders `Suite 30 Century 21`.

2. **One office that's misnamed is ordered as two.**
   - Input: the sample's building, order `Floor 4: Pixel Dental`, log `Drops 1-15: all`.
   - Right: the line can't be read, since no office is called that. It names one tenant, so it can't mean two.
   - Seen: 7 to bill, for all of 402 Pixel Forge and all of 401 Juniper Dental.
   - So does a number beside the wrong name, as when a tenant has moved. `Suite 701 - Tidewater` bills 8, for 701 and 702. `Suite 701 Northwind` bills 28, on three floors. README.md says that a number and a name side by side name an office once. (With a comma, `701, Tidewater` is rightly two offices.)

3. **Part of a name orders several tenants if their names differ only by a number.**
   - Input: building `Floor 5: 501 Studio 54 1-4, 502 Studio 60 5-8`, order `Floor 5: Studio`, log `Drops 1-8: all`.
   - Right: the line can't be read. README.md says that part of a name will do if only one tenant has it, and `Acme` is refused between Acme North and Acme South.
   - Seen: 8 to bill, for both tenants.

4. **An order that's written by suite makes every step and keystroke take seconds.**
   - Input: 50 floors of ten offices with four windows each, as in `Floor 1: 101 Bolt Dental 1-4, 102 Cove Dental 5-8, …`. The order has a line for each of the 500 offices, and the log has `Drop 1: 50-2` to `Drop 40: 50-2`. Excuse a window, undo that, and type `Drops 1-40: 1` on a new line in the log's editor.
   - Right: README.md says that a step takes up to a second at 2,000 windows, and the first row shows that it can.
   - Seen:

     | The order's lines | Excuse | Undo | Typing that one line |
     |-|-|-|-|
     | `Floor 1: 101` | 0.3 s | 0.3 s | 2 s |
     | `Suite 101` | 2.3 s | 2.1 s | 26 s |
     | `Bolt Dental, Suite 101` | 5.0 s | 4.9 s | 60 s |

### For the owner to decide

These may be deliberate, but each can give a wrong bill. Unless it says otherwise, the building is the sample's.

- **Editing the building moves billed extras to another office, with no notice.** With `Floors 1-4: Acme 1-6, Stairs 7, Bolt 8-12`, order `Floors 1-4: Bolt` and log `Drops 1-12: all`, bill the 4 extras in Stairs. Then correct the building to `Acme 1-7, Stairs 8, Bolt 9-12`. The statement now bills `Floor 4, drop 7: Acme` and three more of Acme's, and no stairs. README.md says that a choice stays with its floor and column, but only the lists' editors say that adjustments carry over.
- **README.md lists five wordings with a second meaning, and there are more.** None of these gets a warning:

  | Line | Is read as |
  |-|-|
  | `Suite 701 and stairs` | Suite 701, and the stairs on all nine floors |
  | `Drop 5: 9-6 #4` | Floor 4 cleaned too, though `# 4` is a note |
  | `Drop 5: 9-6 done on the 4th` | Floor 4 cleaned too |
  | `Drop 1 - 4 done` | One window, though `Drop 1 to 4 done` is four drops |
  | `Drop 8: all but bottom` | Nothing skipped, since that drop ends at floor 1 and "bottom" is G |

- **The gaps that README.md names are still there.** The worst are `7. 1-4`, which orders 60 windows, and `Mon 9-5 drop 4 done`, which logs the whole drop. `Drop 5: 9-1 (4 locked)` logs floor 4 as cleaned, and `Ground: 1-5, and 8-12` makes an office called "and".

## 2027-01-08, a second review, at f91ab0b

I looked where the review above didn't, all in Chromium on the built page. The code hasn't changed since, so its bugs still stand.

- I tried about 200 more wordings, of the log, the building, ranges and lettered offices, and editing a list that has the same line twice. The bugs are from these.
- Dragging tags was right, also when zoomed, stacked, on listed drops, cut short by Escape or Undo, and by touch on a phone's screen.
- So were Ctrl+Z in fields and dialogs, double clicks on **Excuse** and **Set aside**, full storage, a saved job cut short, and printing 500 offices.
- At 2,000 windows, with a log of 1,960 lines that each have a note, a step takes 0.3 s.
- In 200 random jobs, most with listed drops, the totals matched a separate count, and no shorter return visit would do. Adding the visit's lines to the log left only what was out of reach. No proved rule failed, and nothing panicked.

### Bugs, worst first

In each, the strip says "Nothing more to check" and the statement has no warning, except for the slide in 2.

1. **A range with a spaced dash loses its middle if the second end has its word.**
   - Input: building `Floors 1-9: Acme 1-4`, order `Floors 1-9`, log `Drops 1-4: L9 - L1`.
   - Right: 36 to bill, as `L9-L1` and `9 - 1` both give.
   - Seen: 8 to bill, for floors 9 and 1, and the crew is sent back down all four drops. `floor 9 - floor 1` and `9 -- 1` do the same.
   - It also overbills: `Drops 1-4: all, skip L6 - L3` gives 28, and `skip L6-L3` rightly gives 20.
   - The order has it too. In the sample's building, with log `Drops 1-15: all`, `Suite 401 - Suite 403` leaves out 402 and bills 9, where `Suites 401 - 403` bills 12. `Floor 4: all except suite 401 - suite 403` bills 402.

2. **Deleting or correcting a line hands its reading or slide to another line with the same words.**
   - Input: the sample's building, log `Drops 1-15: all`, and an order of four lines: `Floor 7`, `all except stairs`, `Floor 2`, `all except stairs`. Set both headings aside, and read the other lines as `Floor 7: all except stairs` and `Floor 2: all except stairs`, which gives 22 to bill. The manager cancels floor 7, so delete the first two lines.
   - Right: 14 to bill, for floor 2, or else the line that's left is asked about again. Its reading was floor 2, and floor 7 is nowhere in the order.
   - Seen: 8 to bill, all on floor 7, and floor 2 is extra. The line under `Floor 2` is now "Read as “Floor 7: all except stairs”", and its own reading "No longer applies".
   - With a slide: building `Floors 1-4: Acme 1-6`, order `Floors 1-4`, log `Drops 1-3: all`, `Drop 5: all`, `Drop 5: all`, `Drop 6: all`. Slide line 2 left, which gives 24 to bill, and then correct it to `Drop 4: all`. README.md says that the slide then stops applying. It moves line 3 to drop 4, and the bill falls to 20. The strip does suggest sliding that back.

3. **With listed drops, a count of missed windows is taken for their floor.**
   - Input: building `Floors 1-9: Acme 1-12` and `Drops 1-4: columns 1-12`, order `Floors 1-9`, log `Drops 1, 3, 4: all` and `Drop 2: all, missed 1 window on the 7th`.
   - Right: the line can't be read, since a count isn't a place. It's refused if it ends `on floor 7`, and where no drops are listed.
   - Seen: 105 to bill. Floor 1's three windows are missed, all of floor 7 is billed, and the return visit is `Drop 2: floor 1`. Likewise `missed 2 windows on 7 and 3` skips only floor 2.

4. **In the building, `column 1 to column 4` makes an office of one window.**
   - Input: building `Floors 1-3: Acme 1-4` and `Floor 4: Acme column 1 to column 4`, order `Floors 1-4`, log `Drops 1-4: all`.
   - Right: 16 to bill, as `columns 1 to 4` gives, or else the line can't be read.
   - Seen: 13 to bill. The editor says "Every line can be read", and floor 4 has one window, in an office called "Acme column 1 to". `col 1 - col 4`, `drop 1 to drop 4` and `1 -- 4` are read the same way.

5. **An office called 3F is taken for all of floor 3.**
   - Input: building `Floor 2: 2E 1-2, 2F 3-4, 2G 5-6` and `Floor 3: 3E 1-2, 3F 3-4, 3G 5-6`, order `Floors 2-3 except 3F`, log `Drops 1-6: all`.
   - Right: 10 to bill, as `except 3E` gives, or else the line can't be read. README.md says that an office's whole name means that office. Its Limits except a name that's just what a floor is called, but a block with doors A to F has one on every floor.
   - Seen: 6 to bill. It also overbills, which the Limits don't cover: the order `3F` bills 6, where `3E` bills 2.

### For the owner to decide

These may be deliberate, but each can give a wrong bill with no warning.

- **In a building with no G, "ground" means floor 1.** README.md doesn't say so. If the street level was left out of the building, `Ground floor: all` bills floor 1, and `skip G` takes floor 1 off the bill.
- **More lines of the log have a second meaning:**

  | Line | Is read as |
  |-|-|
  | `Drops 5 & 6 - 9 & 8 done` | Five whole drops. In the sample's building that bills 45, where a colon for the dash bills 4 |
  | `Drops 1-4: 9-6 done. Please clean 5-1` | Floors 5 to 1 cleaned too |
  | `[ ] Drops 3-4: all` | Cleaned, though its box isn't ticked. Only a ticked `[x]` gets a prompt |
  | `Drop 5: 9-6 - 4` | Floor 4 cleaned too, though the 4 may be a count |
