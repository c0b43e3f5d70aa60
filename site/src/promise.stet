// The sums for one promise. Its goods are bought on the day, and go straight to the customer.
import ./band { Band }
import ./calendar { Day }
import ./goods { Good, Price }
import ./lot { Quantity, Trader }

pub const licence_cost = 300

// A chance to promise a good on one day for a later one. `band` is what's known of the later price.
pub data Contract { good: Good, made: Day, due: Day, band: Band } where made < due

// The least and the most that one unit can make.
pub fn Contract.worst(self) -> Int { @good.pays - @band.high }
pub fn Contract.best(self) -> Int { @good.pays - @band.low }

// What the purse puts down for one unit.
pub fn Contract.deposit(self) -> Int { max(0, @band.high - @good.pays) }

// The most units that the purse can put down the deposit for, of those that are wanted.
pub fn Contract.most(self, purse: Int, wanted: Int) -> Quantity? {
  proved require purse >= 0
  claim if result is some(most) { most <= wanted and most * @deposit() <= purse }
  claim every quantity: Quantity {
    (quantity <= min(wanted, @good.wants) and quantity * @deposit() <= purse)
      == (result is some(most) and quantity <= most)
  }

  limit = min(wanted, @good.wants)
  Quantity.of(if @deposit() == 0 { limit } else { min(limit, purse / @deposit()) })
}

pub data Promise { contract: Contract, quantity: Quantity, maker: Trader = :player }

pub fn Promise.deposit(self) -> Int {
  claim result == @quantity * max(0, @contract.band.high - @contract.good.pays) and result >= 0

  @quantity * @contract.deposit()
}

pub fn Promise.worst(self) -> Int { @quantity * @contract.worst() }
pub fn Promise.best(self) -> Int { @quantity * @contract.best() }

// A promise that was kept, by buying its goods at `price`.
pub data Delivery { promise: Promise, price: Price }

pub fn Delivery.profit(self) -> Int { @promise.quantity * (@promise.contract.good.pays - @price) }

// Whatever the price in its band, a promise loses no more than its deposit. The worst and the best
// that the player is told of are what it makes at the band's ends.
pub proof fn can_be_kept(promise: Promise, price: Price) {
  require promise.contract.band.low <= price <= promise.contract.band.high

  spec made = promise.quantity * promise.contract.good.pays - promise.quantity * price
  claim Delivery { promise, price }.profit() == made
  claim promise.deposit() + made >= 0
  claim promise.worst() <= made <= promise.best()
  claim if price == promise.contract.band.high { made == promise.worst() }
  claim if price == promise.contract.band.low { made == promise.best() }
}

test "the deposit is what the top of the band would lose" {
  contract = Contract { good: :wool, made: 2, due: 3, band: Band { low: 65, high: 128 } }
  promise = Promise { contract, quantity: 4 }
  expect (promise.deposit(), promise.worst(), promise.best()) == (160, -160, 92)
  expect contract.most(160, 6) == 4 and contract.most(159, 6) == 3 and contract.most(160, 2) == 2
  expect contract.most(39, 6) is none and contract.most(160, 0) is none
  expect Delivery { promise, price: 70 }.profit() == 72
  expect Delivery { promise, price: 128 }.profit() == -160
}

test "a band that's no higher than the customer's price takes no deposit" {
  contract = Contract { good: :wool, made: 2, due: 3, band: Band { low: 1, high: each(64, 88) } }
  expect contract.deposit() == 0 and contract.most(0, 6) == 6 and contract.most(0, 0) is none
}
