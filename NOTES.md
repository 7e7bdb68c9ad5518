# Notes

## Open questions
None.

## Rules that must always hold
1. No insurer is assigned more than it offered, or less than it was guaranteed.
2. No layer is placed over 100%, and no part of a loss is in two layers.
3. An offer on changed terms is unconfirmed. Its terms are a band, a price and a currency, and it
   counts as cover, or earns premium, only if its layer had all three when it arrived, and has kept
   them since. It doesn't matter whether they were changed and changed back before it arrived. A
   chart whose currency has changed takes no offer or pricing that names none.
4. For any loss, the insurers' payments plus the uncovered amount equal that loss exactly.
5. In each layer and in all, net plus commission plus unplaced plus rounding equals the premium
   exactly, and none is negative.
6. Every band that isn't fully placed is shown to the lead as a gap.
7. An edit changes no more than it was meant to:
   - One broker's edit never silently loses an offer that another recorded.
   - Adding a layer changes no offer's status or share, and no insurer's payment for any loss.
   - A move that's meant for the top never moves another boundary.
   - A correction loses nothing that was entered on the chart, beyond the name or currency that it
     replaces, and changes no other chart.
8. Only a chart's brokers can change it, and only its lead can correct it. A stranger sees nothing.
   An insurer sees only its own participation and who leads the chart, and never another's premium
   or the price of a layer that its offers don't overlap.
9. A chart has exactly one lead, its creator, for as long as it exists.
10. While a join code is set, nobody gets an account without it. The code is never stored, logged or
    sent back.
11. A write that a chart refused with 409 is never carried out by repeating it with its key within a
    day.

## Other rules
- An offer's terms are the band of loss, the price and the currency that it was made on, and nothing
  else. No price matches only no price, so a layer's first price unconfirms its offers.
- A new currency unconfirms every offer on the chart, priced or not, and changing it back confirms
  none. Every amount keeps its number, and layers keep their prices. A new name unconfirms nothing.
- Of two corrections to the same field, the one that arrives last stands.
- A layer whose band changes loses its price. There's no other way to remove one.
- Layers and offers that were saved before there were prices have none.
- An unconfirmed offer is shown, but is assigned, pays and earns nothing, so its share is a gap.
- An offer doesn't come back if its layer is changed back, since the insurer may have used its
  capacity elsewhere. A broker has to record it again.
- An offer that arrives before a layer has its terms stays unconfirmed until it's recorded again,
  whether a split, an added layer, a pricing or a correction makes those terms. Only its `reason`
  changes.
- An offer's currency isn't shown, and has no `reason` of its own. One in another currency than the
  chart's can replace a confirmed offer, as one on an old band or price can.
- An offer that would take a layer's guaranteed shares over 100% is refused. An unconfirmed offer's
  guarantee isn't counted.
- Gross and commission are rounded down for each offer, and totals add up those rounded amounts.
- The premiums' `insurers` is an object whose keys are names, as a loss's `payments` is. It has an
  insurer whose confirmed offer on a priced layer earns 0.
- Each payment is rounded down to a cent, so a fully placed layer can leave under a cent uncovered
  for each insurer.
- Only the lead sees gaps and sample losses. Other brokers see every layer and offer.
- An insurer may learn how far its share was scaled down, the bands and prices of the layers that
  its offers overlap, even unconfirmed ones, and whatever the timing of its replies tells it. It
  learns of nobody on the chart but the lead. If it was scaled down, it can work out what the rest
  of that layer earns in all, but not who earns it.
- An insurer has at most one offer on each band, whatever its price, currency or status.
- An unconfirmed offer stays listed until a broker replaces or withdraws it. After a split, record
  one half as a new offer and have the other replace the old one.
- An offer is for more than 0%. Only brokers record offers, and only for an insurer on the chart.
- When scaling down leaves a spare 0.0001%, it goes to the largest remainder, or in a tie to the
  oldest offer. A replaced offer counts as new.
- A split at a boundary that's already there changes nothing, and succeeds.
- A layer is added from the top, and starts with no offers or price. Adding a band that's already a
  layer changes nothing, and succeeds even at 200 layers. Any other gets `not_the_top` if it doesn't
  start at the top, or else `too_many_layers` if it would be the 201st.
- The insured's own retention is a layer with no offers, so it shows as a gap. Loss above the top is
  uncovered, but isn't listed as a gap.
- Anyone may sign up, unless `JOIN_CODE` is set. The code is checked before the name and the
  password. Setting or changing it leaves accounts, tokens and logging in alone. While it's set, a
  sign-up with two `Join-Code` headers is malformed, and gets 400.
- Names ignore case, can't contain @ and aren't verified, so a lead should ask an insurer for its
  account's name before adding it. An account can't be renamed or deleted.
- Nobody has to agree to be on a chart. Any lead can add any account, and only the lead removes it.
- A member has one role on a chart. The lead can't be removed or changed, and an insurer can't be
  removed while it has offers. What a removed broker recorded stays.
- A request that's repeated with its `Idempotency-Key` within a day gets its first reply, even if
  that was a chart's 409. So a repeated offer shows the status, `reason` and premium that it first
  had. These are the exceptions:
  - Signing up, logging in and logging out ignore the key. A repeated sign-up gets 409 `taken`, so
    log in. A repeated login gets another token, and a repeated logout gets 401.
  - A read ignores the key.
  - An edit or a pricing of the layers that was saved gets the layers as they are now.
  - If the sender's token has ended, a repeat gets 401 until it's sent with a new one.
  - If the sender has since lost the role that it needs, or the chart is gone, it gets 403 or 404
    even if it was saved. Creating or deleting a chart can always be repeated.
  - Any refusal but a chart's 409 isn't stored, so its repeat is judged afresh. That includes a 400,
    401, 403, 404 or 429, the 409 for creating a 1,001st chart, and 409 `key_reused`.
  - After a 5xx, or a 404 with `x-partly-done`, a write may have been saved. If so, its repeat is
    answered as that of any saved write, and otherwise it's judged afresh.
  - A first reply from before an upgrade lacks the fields that it added, and a 409 from a build that
    didn't store them is judged afresh.
- A key whose write was saved, or got a chart's 409, is used up for a day. Any other request with it
  gets 409 `key_reused`, so a mended request needs a new key.
- If there's no room to store a 409 for its key, the write gets 507 in its place.
- A deleted chart's stored replies may stay for a day. Each has at most one offer, one person, one
  refusal, or the chart's name, currency and lead.
- A broker who loses the chart just after their edit of the layers is saved gets 404 in place of
  the layers, with the header `x-partly-done`.
- An amount is at most 1,000,000,000,000, though a total of premiums may be more. A chart has at
  most 200 layers, 2,000 offers and 500 people, and a member leads at most 1,000 charts.
