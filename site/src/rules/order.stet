// The things that a player can have done, and what each costs.
import ./border { Works }
import ./compass { Point }
import ./crop { Crop }
import ./grid { PlotId }
import ./mill { Mill, Setting }
import ./plot { Plot }
import ./polder { Polder }
import ./undo_laws

pub const mill_price = 60
pub const basin_price = 25
pub const ditch_price = 5
pub const miller_price = 40
pub const salvage = 30

// An order for a mill that's standing names the border that it's on.
pub type Order =
  | build_mill(from: PlotId, to: PlotId)
  | dig_or_dam(a: PlotId, b: PlotId)
  | make_basin(PlotId)
  | plan(PlotId, Crop)
  | tend(border: Int, chore: Chore)

pub type Chore = aim(Point) | set(Setting) | hire_miller | pull_down

pub table Refusal | message: Str {
  game_over       | "The last harvest is in."
  too_dear        | "There aren't enough guilders for that until the next harvest."
  not_neighbors   | "Those two plots don't share a border."
  mill_in_the_way | "A mill already stands there."
  needs_basin     | "A mill has to pour into a basin. Make one next to the plot first."
  not_a_field     | "Only a field can become a basin."
  nowhere_to_sow  | "Only a field can grow a crop."
  no_mill         | "There's no mill there."
  has_miller      | "That mill's miller already keeps it in the wind."
  salvage_spent   | "That mill can't be put back, since there aren't enough guilders to hand back its salvage."
}

pub fn Order.price(self) -> Int {
  match self {
    :build_mill(_, _) => mill_price
    :dig_or_dam(_, _) => ditch_price
    :make_basin(_) => basin_price
    :tend(_, :hire_miller) => miller_price
    :tend(_, :pull_down) => -salvage
    :tend(_, :aim(_) | :set(_)) | :plan(_, _) => 0
  }
}

// These are the orders that Undo takes back.
pub fn Order.is_building(self) -> Bool { self is not :plan(_, _) | :tend(_, :aim(_) | :set(_)) }

// The border that this order is for, if it's for one.
pub fn Order.border(self, polder: Polder) -> Int? {
  match self {
    :build_mill(a, b) | :dig_or_dam(a, b) => polder.border_between(a, b)
    :tend(index, _) => index
    :make_basin(_) | :plan(_, _) => none
  }
}

// Says why the land doesn't allow this order, whatever it costs.
pub fn Order.refusal(self, polder: Polder) -> Refusal? {
  match self {
    :build_mill(from, to) => {
      if border_refusal(polder, from, to) is some(reason) { return reason }
      if polder.plots[to].is_basin() { none } else { :needs_basin }
    }
    :dig_or_dam(a, b) => border_refusal(polder, a, b)
    :make_basin(id) => if polder.plots[id].kind == :field { none } else { :not_a_field }
    :plan(id, _) => if polder.plots[id].kind == :field { none } else { :nowhere_to_sow }
    :tend(index, chore) => {
      mill = polder.mill_at(index) else return :no_mill
      if mill.has_miller and chore is :hire_miller | :aim(_) { :has_miller } else { none }
    }
  }
}

fn border_refusal(polder: Polder, a: PlotId, b: PlotId) -> Refusal? {
  index = polder.border_between(a, b) else return :not_neighbors
  if polder.borders[index].works is :mill(_) { :mill_in_the_way } else { none }
}

// What an order may do to a plot. A field that's made a basin loses its crop but keeps its ground
// and water, and a plan changes nothing but the plan.
pub spec fn Order.leaves(self, id: Int, was: Plot, now: Plot) -> Bool {
  match self {
    :make_basin(chosen) if chosen == id => now.kind == :basin
      and now == now.land()
      and now.began_as(was)
      and now.water == was.water
      and now.sunk == was.sunk
    :plan(chosen, planned) if chosen == id =>
      now.plan == planned and now.has_crop_of(was) and now.land() == was.land()
    else => now == was
  }
}

// A new mill is built facing the wind.
pub fn Order.carry_out(self, edit polder: Polder, wind: Point) {
  proved require @refusal(polder) is none

  // No order changes any land, but to make a field a basin.
  claim every id, was in old polder.plots { @leaves(id, was, polder.plots[id]) }

  // A mill stands until it's pulled down.
  claim every index, was in old polder.borders {
    was.works is not :mill(_)
      or self == :tend(index, :pull_down)
      or polder.borders[index].works is :mill(_)
  }

  // Undo relies on an order building nothing but what it names.
  claim if @is_building() {
    undo_laws.has_only_built(self, old polder, polder)
  } else {
    every index, was in old polder.borders {
      undo_laws.as_built(polder.borders[index]) == undo_laws.as_built(was)
    }
  }

  // No order adds more salvage than it costs, or pays out more than it takes away. The purse's
  // bound relies on that.
  claim salvage * (polder.mill_count() - old polder.mill_count()) <= @price()

  match self {
    :build_mill(from, to) => polder.place(from, to, :mill(Mill { facing: wind, aim: wind }))
    :dig_or_dam(a, b) => polder.place(a, b, if polder.has_ditch(a, b) { :bank } else { :ditch })
    :make_basin(id) => polder.make_basin(id)
    :plan(id, chosen) => polder.set_plan(id, chosen)
    :tend(index, chore) => {
      border = polder.borders[index]
      polder.place(border.from, border.to, tended(border.works, chore))
    }
  }
}

fn tended(works: Works, chore: Chore) -> Works {
  :mill(mill) = works else return works
  match chore {
    :aim(aim) => :mill(Mill { ..mill, aim })
    :set(setting) => :mill(Mill { ..mill, setting })
    :hire_miller => :mill(Mill { ..mill, has_miller: true })
    :pull_down => :bank
  }
}
