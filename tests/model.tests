// Compares the package, as a user sees it, with a slow model that keeps one list of arrivals.

import batcher { Batch, Batcher, Budgets, Limits, Reason }
import random
import ./helpers { OneTo8, ZeroTo12 }

data Route { host: Int where 0 <= it <= 1, is_urgent: Bool }
Route is Ordered

const routes = List.filled_by(4, n => Route { host: n / 2, is_urgent: n % 2 == 1 })

data Item { id: Int, route: Route, weight: Int, arrived: Moment }

type Model { limits: Limits, budgets: Budgets, waiting: List<Item> = [] }

fn Model.items_of(self, route: Route) -> List<Item> { @waiting.filter(item => item.route == route) }

fn Model.weight_of(self, route: Route) -> Int { @items_of(route).sum(item => item.weight) }

fn Model.deadline_of(self, route: Route) -> Moment? {
  times = @items_of(route).map(item => item.arrived)
  too_old = (try times.min()) + @limits.max_age
  quiet_time = @limits.quiet_time else return too_old
  min(too_old, (try times.max()) + quiet_time)
}

// Says why a route's items are due, if they are.
fn Model.why_due(self, route: Route, now: Moment) -> Reason? {
  waits = @items_of(route).map(item => now - item.arrived)
  if @limits.quiet_time is some(quiet_time) and (try waits.min()) >= quiet_time { return :quiet }
  if (try waits.max()) >= @limits.max_age { :age } else { none }
}

fn Model.waiting_routes(self) -> List<Route> { Set.of(@waiting.map(item => item.route)).keys() }

fn Model.turn_of(self, route: Route) -> (Moment, Route) {
  (@deadline_of(route) else panic("nothing is waiting"), route)
}

fn Model.release(edit self, route: Route, reason: Reason) -> List<Batch<Route, Item>> {
  items = @items_of(route)
  if items.is_empty() { return [] }
  @waiting.retain(item => item.route != route)
  [Batch { key: route, items, weight: items.sum(item => item.weight), reason }]
}

fn Model.add(edit self, item: Item) -> List<Batch<Route, Item>> {
  route = item.route
  var released = List<Batch<Route, Item>>()
  if @why_due(route, item.arrived) is some(reason) { released += @release(route, reason) }
  if (@items_of(route) + [item]).sum(each => each.weight) > @limits.max_weight {
    released += @release(route, :weight)
  }

  @waiting.push(item)
  if item.weight > @limits.max_weight { released += @release(route, :oversized) }
  if @items_of(route).size == @limits.max_count { released += @release(route, :count) }
  if @items_of(route).sum(each => each.weight) == @limits.max_weight {
    released += @release(route, :weight)
  }

  if @budgets.weight is some(budget) and @waiting.sum(each => each.weight) > budget {
    heaviest_first = @waiting_routes().sorted_by(each => (-@weight_of(each), @turn_of(each)))
    released += @release(heaviest_first[0], :weight_budget)
  }

  if @budgets.keys is some(budget) and @waiting_routes().size > budget {
    released += @release(@routes_in_turn()[0], :key_budget)
  }

  released
}

fn Model.routes_in_turn(self) -> List<Route> { @waiting_routes().sorted_by(each => @turn_of(each)) }

fn Model.poll(edit self, now: Moment) -> List<Batch<Route, Item>> {
  var released = List<Batch<Route, Item>>()
  for route in @routes_in_turn() {
    if @why_due(route, now) is some(reason) { released += @release(route, reason) }
  }

  released
}

fn Model.flush(edit self) -> List<Batch<Route, Item>> {
  var released = List<Batch<Route, Item>>()
  for route in @routes_in_turn() { released += @release(route, :flush) }
  released
}

type Step =
  | add(Route, ZeroTo12)
  | wait(ZeroTo12)
  | turn_clock_back(ZeroTo12)
  | poll
  | wake
  | flush
  | flush_key(Route)

fn compare(limits: Limits, budgets: Budgets, steps: [Step]) {
  var real = Batcher<Route, Item>.new(limits, budgets), model = Model { limits, budgets }
  var now = Moment.epoch()
  var added = List<Item>(), released = List<Batch<Route, Item>>()
  for id, step in steps + [Step.flush] {
    (actual, expected) = match step {
      :add(route, weight) => {
        item = Item { id, route, weight, arrived: now }
        added.push(item)
        (real.add(route, item, weight, now), model.add(item))
      }
      :wait(seconds) => {
        now += seconds * 1s
        continue
      }
      :turn_clock_back(seconds) => {
        now -= seconds * 1s
        continue
      }
      :poll => (real.poll(now), model.poll(now))
      :wake => {
        now = real.next_deadline() else continue
        expect real.poll(now - 1us) == []
        (real.poll(now), model.poll(now))
      }
      :flush => (real.flush(), model.flush())
      :flush_key(route) => (real.flush_key(route), model.release(route, :flush))
    }

    expect actual == expected
    expect real.next_deadline() == routes.filter_map(route => model.deadline_of(route)).min()
    expect real.key_count() == Set.of(model.waiting.map(item => item.route)).size
    expect real.item_count() == model.waiting.size
    expect real.total_weight() == :exactly(model.waiting.sum(item => item.weight))
    for route in routes {
      expect real.item_count_of(route) == model.items_of(route).size
      expect real.weight_of(route) == model.weight_of(route)
    }

    if budgets.weight is some(budget) {
      expect routes.sum(route => real.weight_of(route)) <= budget
    }

    if budgets.keys is some(budget) { expect real.key_count() <= budget }
    released += actual
  }

  // This doesn't rely on the model. The sorts are stable, so they keep each key's order.
  left = released.flat_map(batch => batch.items)
  expect left.sorted_by(item => item.route) == added.sorted_by(item => item.route)
}

test "it agrees with the model" (count: OneTo8, weight: OneTo8, age: ZeroTo12, steps: List<Step>) {
  compare(Limits { max_count: count, max_weight: weight, max_age: age * 1s }, Budgets {}, steps)
}

type SmallBudget = Int where 1 <= it <= 24
type FewKeys = Int where 1 <= it <= 3

test "it agrees with the model under budgets" (
  weight: SmallBudget?,
  keys: FewKeys?,
  age: ZeroTo12,
  steps: List<Step>,
) {
  compare(Limits { max_age: age * 1s }, Budgets { weight, keys }, steps)
}

test "it agrees with the model with a quiet time" (
  quiet: ZeroTo12,
  age: ZeroTo12,
  weight: SmallBudget?,
  keys: FewKeys?,
  steps: List<Step>,
) {
  compare(Limits { max_age: age * 1s, quiet_time: quiet * 1s }, Budgets { weight, keys }, steps)
}

// Generated runs are short and flush often, so they seldom fill a batch.
test "it agrees with the model over a long run" (seed: u64) {
  var rng = random.new(seed), steps = List<Step>()
  for _ in 0..300 {
    steps.push(match rng.below(13) {
      0 => :wait(rng.below(4))
      1 => :turn_clock_back(rng.below(3))
      2 => if rng.below(4) == 0 { :wake } else { :poll }
      3 => :flush_key(routes[rng.below(4)])
      else => :add(
        Route { host: rng.below(2), is_urgent: rng.below(2) == 0 },
        rng.below(1 + rng.below(13)),
      )
    })
  }

  limits = Limits {
    max_count: 1 + rng.below(6),
    max_weight: 1 + rng.below(16),
    max_age: rng.below(6) * 1s,
  }

  weight = 1 + rng.below(24)
  keys = 1 + rng.below(3)
  quiet_time = rng.below(5) * 1s
  for budgets in [Budgets {}, Budgets { weight }, Budgets { keys }, Budgets { weight, keys }] {
    compare(limits, budgets, steps)
    compare(Limits { ..limits, quiet_time }, budgets, steps)
  }
}

unique type Voucher { code: Text }

test "items don't have to be copyable or comparable" {
  var vouchers = Batcher<Int, Voucher>.new(Limits { max_count: 2, max_age: 1s })
  expect vouchers.add(7, Voucher { code: "A" }, 0, Moment.epoch()).is_empty()
  released = vouchers.add(7, Voucher { code: "B" }, 0, Moment.epoch())
  expect released.size == 1 and released[0].items.map(voucher => voucher.code) == ["A", "B"]
}
