// Whole games, beside a slow model that's written from the rules in README.md.
import ./district { District }
import ./game { Game }
import ./game_helpers {
  game_at, give_all, good_plan, mixed_farm, play_until, random_order, random_plan, three_millers,
}
import ./harvest { Yield }
import ./order { Order }

// `waters` is the water that each of this year's hours has left on the field.
data Field { plan: Crop = :grain, crop: Crop = :grain, waters: List<Int> = [] }

fn growth_from(crop: Crop, waters: [Int]) -> Int {
  if crop == :tulips and waters.any(water => water > 80) { return 0 }
  rates = [[5, 3, 1, -4], [1, 2, 4, 1], [8, 5, -8, 0]][Int(crop)]
  var growth = 0
  for water in waters {
    growth = max(0, growth + rates[[24, 60, 80].count(limit => water > limit)])
  }

  growth
}

fn sow(edit fields: Map<Int, Field>, edit purse: Int) {
  for id in 1..=20 {
    if edit fields.get(id) is some(field) {
      price = [0, 2, 20][Int(field.plan)]
      field.crop = if price > purse { :grain } else { field.plan }
      if price <= purse { purse -= price }
      field.waters.clear()
    }
  }
}

fn yield_from(field: Field) -> Yield {
  Yield {
    crop: field.crop,
    grain: growth_from(:grain, field.waters) / 24,
    hay: growth_from(:hay, field.waters) / 24,
    tulips: growth_from(:tulips, field.waters) / 24,
  }
}

test "the crops, the harvests and the purse agree with a slow model" (
  district: District,
  seed: u16,
) {
  set_time_limit(120s)
  var game = Game(district), fields = Map<Int, Field>(), seed_bill = 0
  give_all(edit game, good_plan(district)[..4])
  var purse = game.guilders
  for id, plot in game.polder.plots {
    if plot.kind == :field { fields[id] = Field {} }
  }

  for hour in 0..200 {
    for given in [random_plan(game, seed), random_order(game, seed)] {
      if game.refusal(given) is not none { continue }
      game.give(given)
      match given {
        :plan(id, chosen) => fields[id].plan = chosen
        else => purse -= given.price()
      }

      if given is :make_basin(id) { _ = fields.swap_remove(id) }
    }

    if hour % 96 == 0 {
      before = purse
      sow(edit fields, edit purse)
      seed_bill = before - purse
    }

    play_until(edit game, hour + 1)
    for id, edit field in fields {
      plot = game.polder.plots[id]
      field.waters.push(plot.water)
      expect plot.crop == field.crop and plot.plan == field.plan
      if hour % 96 == 40 {
        expect plot.sacks() == growth_from(field.crop, field.waters) / 24
      }
    }

    if hour % 96 == 95 {
      harvest = game.harvests[hour / 96]
      for id in 0..21 {
        field = fields.get(id)
        expect game.last_yield(id) == field.map(found => yield_from(found))
        expect harvest.sacks[id]
          == (field.map(found => growth_from(found.crop, found.waters) / 24) else 0)
      }

      expect harvest.seed == seed_bill
      purse += max(0, harvest.sacks.sum() - 2 * harvest.flooded_hours)
    }

    expect game.guilders == purse
  }
}

test "seed that costs the whole purse is bought, and the next field goes short" {
  var game = game_at(:molenwaard, 0, orders: three_millers)
  for _ in 0..10 { game.give(:dig_or_dam(4, 5)) }
  give_all(edit game, [Order.plan(1, :tulips), :plan(3, :tulips), :plan(4, :hay)])
  game.advance()
  expect game.guilders == 0
  expect [1, 3, 4].map(id => game.polder.plots[id].crop) == [:tulips, :tulips, :grain]
}

test "a mixed farm pays for its seed each year but not after the last, and moves no other water" {
  set_time_limit(120s)
  var mixed = mixed_farm(), plain = Game(:molenwaard)
  give_all(edit plain, good_plan(:molenwaard))
  for hour in 1..=768 {
    play_until(edit mixed, hour)
    play_until(edit plain, hour)
    expect mixed.polder.ledger == plain.polder.ledger and mixed.outlook() == plain.outlook()
    for id, plot in plain.polder.plots {
      expect (mixed.polder.plots[id].water, mixed.polder.plots[id].sunk) == (plot.water, plot.sunk)
    }

    expect mixed.has_sowing_left() == (hour <= 672)
  }

  mixed.advance()
  expect mixed.harvests.map(harvest => harvest.sacks.sum())
    == [198, 300, 278, 282, 272, 264, 264, 242]
  expect mixed.harvests.map(harvest => harvest.seed) == [4] + List.filled(7, 188)
  expect mixed.guilders == 785 and plain.guilders == 1473
}
