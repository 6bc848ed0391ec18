import ./goods { PackageSize }
import ./samples { bottle, loose }

fn milk() -> Product { bottle(1, 1000, 150) }
fn two_liters() -> Line { Line(1, milk(), 2, :allow) }

fn offer(product: Product, quantity: Quantity, match_price: Bool = false) -> Offer {
  Offer { bag: 1, product, quantity, match_price }
}

fn charges(line: Line, offers: [Offer]) -> List<Int> {
  price(line, Exclusions {}, offers).map(pick => pick.charge_cents)
}

test "the ordered product keeps its ordered price, and a short pick costs less" {
  expect charges(two_liters(), [offer(bottle(1, 1000, 999), 2)]) == [300]
  expect charges(two_liters(), [offer(milk(), 1)]) == [150]
  expect charges(two_liters(), []) == []
}

test "a substitute costs its shelf price, unless the picker matches the ordered one" {
  expect charges(two_liters(), [offer(bottle(2, 500, 70), 4)]) == [280]
  expect charges(two_liters(), [offer(bottle(2, 500, 70), 4, true)]) == [280]
  expect charges(two_liters(), [offer(bottle(2, 500, 90), 4)]) == [360]
  expect charges(two_liters(), [offer(bottle(2, 500, 90), 4, true)]) == [300]
  expect charges(two_liters(), [offer(bottle(2, 500, 90), 3, true)]) == [225]
}

test "a larger package is matched only for what the ordered product left over" {
  large = offer(bottle(2, 1500, 210), 1, true)
  expect charges(two_liters(), [large, offer(milk(), 1)]) == [150, 150]
}

test "the last package may overshoot, but a spare one is refused" {
  expect charges(two_liters(), [offer(bottle(2, 750, 100), 3)]) == [300]
  expect charges(two_liters(), [offer(bottle(2, 750, 100), 4)]) fails :more_than_ordered
  expect charges(two_liters(), [offer(milk(), 3)]) fails :more_than_ordered
  expect charges(two_liters(), [
    offer(milk(), 2),
    offer(bottle(2, 1, 1), 1),
  ]) fails :more_than_ordered
}

test "a spare package is refused wherever it's listed" {
  (small, large) = (offer(bottle(2, 500, 70), 1), offer(bottle(3, 2000, 230), 1))
  expect charges(two_liters(), [large, small]) fails :more_than_ordered
  expect charges(two_liters(), [small, large]) fails :more_than_ordered
}

test "a weight is recorded whichever of its bags is listed first" {
  (tomatoes, line) = (loose(5, 299), Line(1, loose(5, 299), 500, :allow))
  expect charges(line, [offer(tomatoes, 40), offer(tomatoes, 560)]) == [11, 153]
  expect charges(line, [offer(tomatoes, 560), offer(tomatoes, 40)]) == [164, 0]
}

test "weighed goods cost what they weigh, up to a tenth over the order" {
  (tomatoes, line) = (loose(5, 299), Line(1, loose(5, 299), 500, :allow))
  expect charges(line, [offer(tomatoes, 480)]) == [143]
  expect charges(line, [offer(tomatoes, 240), offer(tomatoes, 240)]) == [71, 72]
  expect charges(line, [offer(tomatoes, 550)]) == [164]
  expect charges(line, [offer(tomatoes, 900)]) == [164]
}

test "weighed goods and packages stand in for each other" {
  punnet = Product { ..bottle(6, 250, 80), measure: :grams }
  expect charges(Line(1, loose(5, 299), 500, :allow), [offer(punnet, 2, true)]) == [149]
  expect charges(Line(1, punnet, 2, :allow), [offer(loose(5, 299), 520)]) == [155]
}

fn free_weight(line: Line, offers: [Offer]) -> List<Int> {
  price(line, Exclusions {}, offers).map(pick => pick.free_weight)
}

test "a substitute only has free weight if it's weighed, and charged less than its shelf price" {
  punnet = Product { ..bottle(6, 600, 240), measure: :grams }
  line = Line(1, loose(1, 300), 1000, :allow)
  expect free_weight(line, [offer(punnet, 2, true)]) == [0]
  expect free_weight(line, [offer(loose(2, 400), 1200)]) == [0]
  expect free_weight(line, [offer(loose(2, 0), 1200, true)]) == [0]
  expect free_weight(line, [offer(loose(2, 250), 1203, true)]) == [0]
  expect free_weight(line, [offer(loose(2, 250), 1204, true)]) == [4]
  expect free_weight(line, [offer(loose(2, 210), 1500, true)]) == [72]
  expect free_weight(line, [offer(loose(2, 400), 700, true), offer(loose(1, 300), 600)]) == [0, 300]
  expect free_weight(Line(1, punnet, 1, :allow), [offer(loose(2, 500), 700, true)]) == [100]
}

test "a substitute has to be wanted, not excluded, and in the same measure" {
  other = offer(bottle(2, 1000, 150), 1)
  no_soy = Exclusions { ingredients: [:soy] }
  expect charges(Line(1, milk(), 2, :refuse), [other]) fails :substitutes_refused
  expect price(two_liters(), no_soy, [other]) fails :excluded
  expect charges(two_liters(), [offer(loose(5, 1), 1)]) fails :other_measure

  // The customer chose this one themselves.
  expect price(two_liters(), no_soy, [offer(milk(), 1)]).size == 1
}

// What can go on a line for 600 g of the first of these. A step is a package, or 100 g by weight.
table Goods   | grams: PackageSize | is_weighed: Bool {
  ordered     | 200                | false
  small       | 100                | false
  large       | 500                | false
  loose       | 100                | true
  other_loose | 100                | true
}

type Steps = List<Goods> where it.size <= 7

fn Goods.offer(self, steps: Int) -> Offer {
  product = Product { ..loose(Int(self), 100), size: @grams, is_weighed: @is_weighed }
  offer(product, if @is_weighed { steps * @grams } else { steps })
}

fn is_accepted(offers: [Offer]) -> Bool {
  _ = price(
    Line(1, Goods.ordered.offer(1).product, 3, :allow),
    Exclusions {},
    offers,
  ) catch reason {
    expect reason == :more_than_ordered
    return false
  }

  true
}

test "goods are refused just if something could be put back, however they're listed and bagged" (
  steps: Steps,
) {
  grams = steps.sum(each => each.grams)
  has_spare = steps.count(each => each is :ordered) > 3 or steps.any(goods => {
    put_back = if goods.is_weighed { steps.count(each => each == goods) } else { 1 }
    goods is not :ordered and grams - put_back * goods.grams >= 600
  })

  one_by_one = steps.map(goods => goods.offer(1))
  together = Set.of(steps).keys().map(goods => goods.offer(steps.count(each => each == goods)))
  for offers in [copy one_by_one, one_by_one.reversed(), together] {
    expect is_accepted(offers) == not has_spare
  }
}
