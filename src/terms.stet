// The terms that an offer is made on.
import ./units { Band, Price }

// What an insurer is shown of a layer, and agrees to by making an offer.
pub data Terms { band: Band, price: Price? }
