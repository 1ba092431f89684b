// How a game is changed by an undo. This is a part of game.stet, since it writes a game's fields.
// undo.stet decides what's on offer.
part of game

// Whether this game could have come from `before` by that building order, and no later one.
pub spec fn Game.follows(self, given: Order, before: Game) -> Bool {
  given.is_building()
    and given.refusal(before.polder) is none
    and @district == before.district
    and before.hour <= @hour
    and undo_laws.has_only_built(given, before.polder, @polder)
    and (before.is_between_years() or @has_reaped_since(before) or @seed_paid == before.seed_paid)
    and could_have_earned(@guilders + given.price(), before.polder, @district, @harvests)
}

// Takes back the last building order, which was given when the game was `before`.
pub fn Game.take_back(edit self, given: Order, before: Game) {
  proved require @follows(given, before)

  // The salvage is written out, so that a slip in `order.salvage` fails this proof.
  claim fails == (given is :tend(_, :pull_down) and old @guilders < 30)
  claim if fails {
    identical(self, old self)
  } else {
    undo_laws.is_undone(given, before, old self, self)
  }

  if @guilders + given.price() < 0 { fail order.Refusal.salvage_spent }
  match given {
    :make_basin(id) =>
      @polder.restore_field(id, @field_to_restore(id, before), before.polder.borders)
    :tend(index, :hire_miller) => {
      border = @polder.borders[index]
      mill = border.mill() else panic("a mill stands until it's pulled down")
      @polder.place(border.from, border.to, :mill(Mill { ..mill, has_miller: false }))
    }
    else => {
      index = given.border(before.polder) else panic("the order was for a border")
      was = before.polder.borders[index]
      @polder.place(was.from, was.to, was.works)
      stalls.put_back(edit @last_stalls, index, before.last_stalls)
    }
  }

  // These steps show that the mills are those that stood before, so that the refund leaves the
  // purse within its bound.
  prove every index, was in before.polder.borders {
    undo_laws.is_border_undone(
      given,
      index,
      was,
      old @polder.borders[index],
      @polder.borders[index],
    )
  }

  prove every index, was in before.polder.borders {
    (@polder.borders[index].works is :mill(_)) == (was.works is :mill(_))
  }

  prove @polder.mill_count() == before.polder.mill_count()
  @guilders += given.price()
}

// A crop can't be carried into another year, and a field that missed the sowing bought no seed.
fn Game.field_to_restore(self, id: PlotId, before: Game) -> Plot {
  claim if before.hour <= @hour and before.polder.plots[id].kind == :field {
    undo_laws.is_field_again(before.polder.plots[id], result, before.hour, @hour)
  }

  var field = before.polder.plots[id]
  if @has_reaped_since(before) { field.clear_crop() }
  if @has_sown_since(before) { field.sow_grain() }
  field
}

spec fn given_and_taken_back(start: Game, given: Order) -> Game? {
  var game = start
  game.give(given) catch _ { return none }
  game.take_back(given, start) catch _ { return none }
  game
}

pub proof fn taking_back_at_once_leaves_no_trace(start: Game, given: Order) {
  require given.is_building() and start.refusal(given) is none
  claim given_and_taken_back(start, given) == start

  prove given_and_taken_back(start, given) is not none

  game = given_and_taken_back(start, given) else return
  prove every id, plot in start.polder.plots { game.polder.plots[id] == plot }
  prove every index, border in start.polder.borders { game.polder.borders[index] == border }
  prove every index: Int { game.last_stalls.get(index) == start.last_stalls.get(index) }
}
