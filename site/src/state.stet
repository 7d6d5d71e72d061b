// What the panels share: the season that's on show, and what's selected in it.
import router
import ./invent/world
import ./rules/groups { Group }
import ./rules/lasso { Point }
import ./rules/prices { Price, usual_price }
import ./rules/selection { Scope, Selection }
import ./rules/study { Study }

type Seed = Int where 1 <= it <= 9999

// The seed is in the address, so a link or a reload gives the same season.
pub live seed: Seed = Seed.of(router.query("season")?.to_int() else 1) else 1

// So is the price, once one has been set.
live given_price = prices.read_price(router.query("price") else "")
pub live price: Price = @given_price else usual_price

pub live next_season = address(@seed % 9999 + 1, @given_price)

pub live invented = world.invent(@seed)
pub live results = Study(@invented.records)

pub var chosen = Selection {}
pub live selected = @chosen.among(@results.findings)

// The loops that made the selection, in percents of the plot that they were drawn on.
pub var loops: List<List<Point>> = []

task start_afresh {
  restart on @seed

  select(:weak)
}

fn address(season: Int, at_price: Price?) -> Href {
  if at_price is some(riyals) { "?season={season}&price={riyals}" } else { "?season={season}" }
}

pub fn set_price(chosen_price: Price) { router.replace(address(@seed, chosen_price)) }

pub fn select(take scope: Scope) {
  @chosen = Selection { scope }
  @loops = []
}

pub fn select_loop(take outline: List<Point>, caught: [Int], adds: Bool) {
  @chosen.lasso(caught, adds)
  if not adds { @loops = [] }
  @loops.push(outline)
}

pub fn toggle(group: Group) { @chosen.toggle(group) }

// Once the dots have moved, the same ones are selected, but the loops no longer go round them.
pub fn forget_loops() { @loops = [] }
