// What a broker and an offer's own insurer are both shown of it. Add a field here only if an
// insurer may see it. An offer's id isn't one, since it would tell how busy the brokers have been.
import json { Json }
import ./earnings { Earnings }
import ./offer { Offer }
import ./reasons { Reason }
import ./shares { Line, Status }
import ./terms { Figures }
import ./units { Amount, Money, Price, Share }

pub data OfferView {
  from: Amount,
  to: Amount,
  price: Price?,
  offered: Share,
  guaranteed: Share,
  status: Status,
  reason: Reason?,
  share: Share,
  gross: Money,
  commission: Money,
  net: Money,
}

pub OfferView is Json { writes_null = true }

pub spec fn OfferView.shows(self, line: Line) -> Bool {
  (@from, @to) == (line.offer.band.from, line.offer.band.to)
    and @price == line.offer.price
    and (@offered, @guaranteed) == (line.offer.offered, line.offer.guaranteed)
    and (@status, @share) == (line.status, line.share)
    and Earnings { gross: @gross, commission: @commission, net: @net } == earnings.of(line)
}

pub fn OfferView.new(line: Line, layers: [Figures]) -> OfferView {
  claim result.shows(line) and result.reason == reasons.of(line, layers)

  Offer { band, price, offered, guaranteed, .. } = line.offer
  Earnings { gross, commission, net } = earnings.of(line)
  OfferView {
    from: band.from,
    to: band.to,
    price,
    offered,
    guaranteed,
    status: line.status,
    reason: reasons.of(line, layers),
    share: line.share,
    gross,
    commission,
    net,
  }
}
