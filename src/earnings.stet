// The premium that an offer earns.
import ./signing { Line }
import ./units { Money, part_of }

// `commission` is the brokers' part of `gross`, and `net` is the insurer's.
pub data Earnings { gross: Money = 0, commission: Money = 0, net: Money = 0 }

// An unconfirmed offer has no share, so it earns nothing.
pub fn of(line: Line) -> Earnings {
  price = line.offer.price else return Earnings {}
  gross = part_of(price.premium, line.share)
  commission = part_of(gross, price.brokerage)
  Earnings { gross, commission, net: gross - commission }
}
