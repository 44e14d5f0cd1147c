// An invented job, with one of each kind of trouble in it.
import ./rules/job { Pasted }

pub const marlowe_house = Pasted { name: "Marlowe House", plan, order, log }

const plan = """
  # Each office ends with the drops that it spans, from the left.
  Floor 9: 901 Halcyon Legal 5-7, Stairs 8, 902 Sky Lounge 9-11
  Floor 8: 801 Finch & Rowe 4-7, Stairs 8, 802 Kite Studio 9-12
  Floor 7: 701 Orchid Health 4-7, Stairs 8, 702 Tidewater 9-12
  Floors 5-6: Northwind 2-7, Stairs 8, Northwind 9-14
  Floor 4: 401 Juniper Dental 1-4, 402 Pixel Forge 5-7, Stairs 8
  Floor 4: 403 Lumen Labs 9-13, Servers 14-15
  Floor 3: 301 Atlas Travel 1-7, Stairs 8
  Floor 3: 302 Vacant 9-11, 303 Moss & Co 12-15
  Floors 1-2: Fenwick Bank 1-7, Stairs 8, Fenwick Bank 9-15
  Ground: Café Marlowe 1-6, Bloom Florist 10-15
  """

const order = """
  # January order, from Priya
  Floor 9: Halcyon Legal, Sky Lounge
  8th floor - all except the stairs
  Suites 701-702
  Floors 5-6: Northwind
  L4: everything but stairs and servers
  Floor 3: Atlas, Moss & Co windows 1-3
  Floors 1 & 2: Fenwick Bank please
  and the florist's two by the door
  """

const log = """
  Mon 4 Jan
  Drop 1: 4-1
  Drops 2-3: roof to 1
  Drop 4: 8-1, skip 7 (window left open)
  D5 9 to 1
  Drop 6: 9-4 (rain stopped us)

  Tue 5 Jan
  Drop 6: 5-1
  drop 7 all done
  Drop 8: 9-4, 2-1
  Drops 10-11: roof to ground, skip 3
  Drop 12: 8-1
  Drop 13: 6-3
  Drop 14: six, five, 3-1
  Drop 15: 2, 1
  """
