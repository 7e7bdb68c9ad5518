# Notes

## Open questions
SPEC.md is a short brief. These are the readings that the service follows until the owner says
otherwise.

- **What are an offer's terms?** The band of loss that it was made on, and nothing else. The chart
  has no premium or wording.
- **Does an unconfirmed offer count?** No. It is shown, but is assigned nothing and pays nothing, so
  its share appears as a gap.
- **Does an offer come back if its layer is changed back?** No. The insurer may have used its
  capacity elsewhere by then, so a broker has to record the offer again.
- **What if guaranteed shares come to over 100%?** They couldn't all be respected, so the offer that
  would take them over is refused.
- **Who pays a fraction of a cent?** Nobody. Each payment is rounded down, so that no insurer pays
  more than it offered. A fully placed layer can thus leave under a cent uncovered for each insurer.
- **May other brokers see gaps and sample losses?** No, only the lead, as SPEC.md words it. They do
  see every layer and offer.
- **May an insurer learn that its layer is oversubscribed?** Yes. It sees its own share, so it can
  tell how far that was scaled down.
- **May an insurer see layers that it isn't on?** Only the bands of those that its offers overlap,
  so that it can see the new terms for an unconfirmed offer.
- **May an insurer learn roughly how many offers a chart has?** It can, by timing its own replies,
  which take about 0.8 ms with 200 offers and 2.3 ms with 2,000. Hiding that would mean storing each
  insurer's part separately.
- **How is a layer added above the top?** By raising the top and splitting at the old one. That
  unconfirms the old top layer's offers, though its band ends up the same. A single edit that adds a
  layer would keep them.
- **Is an offer confirmed by a later split that creates its band?** No, a broker has to record it
  again. Had the split come first, it would have been confirmed.
- **Should anyone be able to sign up?** They can, and only each account's storage is limited. So a
  stranger with many accounts can fill the server's memory, and then everyone's edits get 507.
  Sign-up by invitation would prevent that.
- **Must someone agree to be on a chart?** No. Any lead can add any account, and it can't leave, so
  a stranger can put look-alike charts in an insurer's list. The alternative is an invitation to
  accept.
- **Must deleting a chart erase it at once?** It's never shown again, but the stored replies to its
  writes are kept for a day. Each has at most one offer, one person or the chart's name.

## Rules that must always hold
1. No insurer is assigned more than it offered, or less than it was guaranteed.
2. No layer is placed over 100%, and no part of a loss is in two layers.
3. An offer on changed terms is unconfirmed, and is never counted as cover.
4. For any loss, the insurers' payments plus the uncovered amount equal that loss exactly.
5. Every band that isn't fully placed is shown to the lead as a gap.
6. One broker's edit never silently loses an offer that another recorded.
7. An insurer sees only its own participation, a stranger sees nothing, and only a chart's brokers
   can change it.

## Other rules
- An insurer has at most one offer on each band, whether it's confirmed or not.
- An unconfirmed offer stays listed until a broker replaces or withdraws it. After a split, record
  one half as a new offer and have the other replace the old one.
- An offer is for more than 0%. Only brokers record offers, and only for an insurer on the chart.
- When scaling down leaves a spare 0.0001%, it goes to the largest remainder, or in a tie to the
  oldest offer. A replaced offer counts as new.
- A split at a boundary that's already there changes nothing, and succeeds.
- The insured's own retention is a layer with no offers, so it shows as a gap. Loss above the top is
  uncovered, but isn't listed as a gap.
- Anyone may sign up. Names ignore case, can't contain @ and aren't verified, so a lead should ask
  an insurer for its account's name before adding it. An account can't be renamed or deleted.
- A member has one role on a chart. The lead can't be removed or changed, and an insurer can't be
  removed while it has offers. What a removed broker recorded stays.
- A request that's repeated with its `Idempotency-Key` within a day gets its first reply, except
  that a split, move or join gets the layers as they are now. If its sender has since lost the role
  that it needs, or the chart is gone, it gets 403 or 404 though it was saved. Creating or deleting
  a chart can always be repeated.
- A broker who loses the chart just after their split, move or join is saved gets 404 in place of
  the layers, with the header `x-partly-done`.
- An amount is at most 1,000,000,000,000. A chart has at most 200 layers, 2,000 offers and 500
  people, and a member leads at most 1,000 charts.
