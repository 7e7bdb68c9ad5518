// One layer of a chart.
import server/store
import ./units { Band }

pub type Layer { pub readonly band: Band }
pub Layer is store.Row

pub fn Layer.new(band: Band) -> Layer { Layer { band } }
