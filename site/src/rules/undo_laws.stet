// What an undo may change, for the claims in take_back.stet and undo.stet. Like laws.stet, it never
// runs, and has its own numbers, apart from an order's price.
import ./border { Border }
import ./game { Game }
import ./mill { Mill }
import ./order { Order }
import ./plot { Plot }
import ./polder { Polder }

// What an undo leaves of the game that `stood` just before it: the order that was given to `before`
// is gone, and its price is back.
pub spec fn is_undone(given: Order, before: Game, stood: Game, now: Game) -> Bool {
  now.guilders == stood.guilders + given.price()
    and (every id, plot in now.polder.plots {
      if given == :make_basin(id) {
        is_field_again(before.polder.plots[id], plot, before.hour, now.hour)
      } else {
        plot == stood.polder.plots[id]
      }
    })
    and every index, was in before.polder.borders {
      is_border_undone(given, index, was, stood.polder.borders[index], now.polder.borders[index])
    }
}

// Whether the order builds or removes something on this border, which was `was` before it.
pub spec fn concerns(given: Order, index: Int, was: Border) -> Bool {
  match given {
    :build_mill(a, b) | :dig_or_dam(a, b) => was.joins(a, b)
    :tend(chosen, _) => chosen == index
    :make_basin(id) => was.touches(id) and was.works == :ditch
    :plan(_, _) => false
  }
}

// What's built on a border, without how a mill there is turned or set.
pub spec fn as_built(border: Border) -> Border {
  :mill(mill) = border.works else return border
  Border {
    ..border,
    works: :mill(Mill { facing: :north, aim: :north, has_miller: mill.has_miller }),
  }
}

// Whether the land has just what it had `before`, and what that one order built.
pub spec fn has_only_built(given: Order, before: Polder, now: Polder) -> Bool {
  (every id, was in before.plots {
    now.plots[id].kind == (if given == :make_basin(id) { :basin } else { was.kind })
  })
    and every index, was in before.borders {
      is_left_by(given, index, was, as_built(now.borders[index]))
    }
}

spec fn is_left_by(given: Order, index: Int, was: Border, built: Border) -> Bool {
  if not concerns(given, index, was) { return built == as_built(was) }
  match given {
    :make_basin(_) => built == Border { ..was, works: :bank }
    :tend(_, :hire_miller) =>
      built.from == was.from and built.to == was.to and built.works is :mill(_)
    else => true
  }
}

// A border is put back as it `was` before the order, but for a mill that only loses its miller. Any
// border that the order didn't concern stays as it `stood` just before the undo.
pub spec fn is_border_undone(
  given: Order,
  index: Int,
  was: Border,
  stood: Border,
  now: Border,
) -> Bool {
  if not concerns(given, index, was) { return now == stood }
  if given is :tend(_, :hire_miller) and stood.works is :mill(mill) {
    return now == Border { ..stood, works: :mill(Mill { ..mill, has_miller: false }) }
  }

  now == was
}

// The field that `was` here in hour `given_at` is back in hour `undone_at`. It has its plan, and it
// has its growth unless it missed a harvest, and its crop unless it missed a sowing.
pub spec fn is_field_again(was: Plot, now: Plot, given_at: Int, undone_at: Int) -> Bool {
  missed_harvest = given_at / 96 != undone_at / 96
  missed_sowing = (given_at + 95) / 96 != (undone_at + 95) / 96
  has_its_growth = now.grain == was.grain
    and now.hay == was.hay
    and now.tulips == was.tulips
    and now.has_flooded == was.has_flooded
  now.kind == :field
    and now.plan == was.plan
    and now.crop == (if missed_sowing { :grain } else { was.crop })
    and (if missed_harvest { now.is_bare() } else { has_its_growth })
}
