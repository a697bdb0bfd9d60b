// The circuit: a ring of market towns, each one leg from the next.

// Nobody earns during the season, so no purse holds more pence than the richest starts with.
pub type Purse = Int where 0 <= it <= 26

// What the villagers of a town have in their purses when the season opens.
pub table Wealth | least: Purse | most: Purse {
  poor           | 3            | 12
  modest         | 5            | 18
  rich           | 8            | 26
}

// The towns are in the order of the road. Each has its own initial, so that a player can type that.
pub table Town | title: Str   | wealth: Wealth {
  acheford     | "Acheford"   | :modest
  bridgework   | "Bridgework" | :poor
  crownhill    | "Crownhill"  | :rich
  dentdale     | "Dentdale"   | :modest
  eyetooth     | "Eyetooth"   | :poor
  fangfoss     | "Fangfoss"   | :rich
}

pub type Legs = Int where 0 <= it <= 3

// Returns how many legs it is to `other`, going in the order of the table.
pub fn Town.stride_to(self, other: Town) -> Int {
  (Int(other) - Int(self)).floor_mod(Town.all.size)
}

pub fn Town.ahead(self, stride: Int) -> Town {
  Town.all[(Int(self) + stride).floor_mod(Town.all.size)]
}

pub spec fn distance(from: Town, to: Town) -> Int {
  apart = (Int(from) - Int(to)).abs()
  min(apart, 6 - apart)
}

// Returns how many legs it is to `other` by the shorter way round.
pub fn Town.legs_to(self, other: Town) -> Legs {
  claim result == distance(self, other)

  min(@stride_to(other), other.stride_to(self))
}

test "the road is a ring" {
  expect Town.acheford.legs_to(:acheford) == 0
  expect Town.acheford.legs_to(:fangfoss) == 1
  expect Town.bridgework.legs_to(:fangfoss) == 2
  expect Town.acheford.legs_to(:dentdale) == 3
  expect Town.fangfoss.ahead(1) == :acheford
}

test "a stride leads to the town that it was measured to" {
  from = each(Town.all)
  to = each(Town.all)
  expect from.ahead(from.stride_to(to)) == to
}
