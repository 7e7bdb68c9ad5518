import ./samples { offer_by, tower_with }

// The shares of one layer's offers, which are given as (offered, guaranteed).
fn assigned(offers: [(Share, Share)]) -> List<Share> {
  made = List.filled_by(offers.size, i => offer_by("{i}", 0, 10, offers[i].0, offers[i].1))
  lines(tower_with(made).layers[0]).map(line => line.share)
}

// Up to 100%, every offer is taken in full.
expect assigned([]) == []
expect assigned([(30, 0), (20, 20)]) == [30, 20]
expect assigned([(60, 0), (40, 0)]) == [60, 40]

// Beyond that, they're scaled down around the guarantees.
expect assigned([(75, 0), (50, 0)]) == [60, 40]
expect assigned([(40, 40), (60, 0), (30, 0)]) == [40, 40, 20]
expect assigned([(60, 20), (80, 20)]) == [44, 56]
expect assigned([(50, 50), (70, 50), (25, 0)]) == [50, 50, 0]

// What's left after rounding goes to the largest remainder, or the oldest offer in a tie.
expect assigned([(50, 0), (50, 0), (50, 0)]) == [33.3334, 33.3333, 33.3333]
expect assigned([(50, 0), (100, 0)]) == [33.3333, 66.6667]
expect assigned([(100, 0), (0.0001, 0)]) == [99.9999, 0.0001]
