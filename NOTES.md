# Notes

## Open questions
None.

## Rules that must always hold
1. No insurer is assigned more than it offered, or less than it was guaranteed.
2. No layer is placed over 100%, and no part of a loss is in two layers.
3. An offer on changed terms is unconfirmed. Its terms are a band, a price and a currency, and it
   counts as cover, or earns premium, only if its layer had all three when it arrived, and has kept
   them since. It doesn't matter whether they were changed and changed back before it arrived. A
   chart whose currency has changed takes no offer or pricing that names none.
4. For any loss, the insurers' payments plus the uncovered amount equal that loss exactly.
5. In each layer and in all, net plus commission plus unplaced plus rounding equals the premium
   exactly, and none is negative.
6. Every band that isn't fully placed is shown to the lead as a gap.
7. An edit changes no more than it was meant to:
   - One broker's edit never silently loses an offer that another recorded.
   - Adding a layer changes no offer's status or share, and no insurer's payment for any loss.
   - A move that's meant for the top never moves another boundary.
   - A correction loses nothing that was entered on the chart, beyond the name or currency that it
     replaces, and changes no other chart.
8. Only a chart's brokers can change it, and only its lead can correct it. A stranger sees nothing.
   An insurer sees only its own participation and who leads the chart, and never another's premium
   or the price of a layer that its offers don't overlap.
9. A chart has exactly one lead, its creator, for as long as it exists.
10. While a join code is set, nobody gets an account without it. The code is never stored, logged or
    sent back.
11. A write that a chart refused with 409 is never carried out by repeating it with its key within a
    day.

## Other rules
### Offers
- An offer is for more than 0%. An insurer has at most one on each band, whatever its price,
  currency or status.
- An offer with no price only matches a layer with none, so a layer's first price unconfirms its
  offers. A price can only be removed by changing its layer's band.
- An offer's currency isn't shown, and has no `reason` of its own. An offer that will be
  unconfirmed, for its band, its price or its currency, can replace a confirmed one.
- An unconfirmed offer stays listed until a broker replaces or withdraws it, and only its `reason`
  changes. After a split, record one half as a new offer and have the other replace the old one.
- When scaling down leaves a spare 0.0001%, it goes to the largest remainder, or in a tie to the
  oldest offer. A replaced offer counts as new.

### Losses and limits
- The insured's own retention is a layer with no offers, so it shows as a gap. Loss above the top is
  uncovered, but isn't listed as a gap.
- A loss's `payments` is an object whose keys are insurers' names. Since each payment is rounded
  down, a fully placed layer can leave under a cent uncovered for each insurer.
- An amount is at most 1,000,000,000,000, though a total of premiums may be more.

### People
- The join code is checked before the name and the password. While it's set, a sign-up with two
  `Join-Code` headers is malformed, and gets 400.
- An account can't be renamed or deleted.
- Nobody has to agree to be on a chart. Any lead can add any account, and only the lead removes it.
- A member has one role on a chart. An insurer can't be removed while it has offers, and what a
  removed broker recorded stays.
- An insurer that was scaled down can work out what the rest of that layer earns in all, but not who
  earns it. Even an unconfirmed offer shows it the layers that the offer overlaps.
- A broker who loses the chart just after their edit of the layers is saved gets 404 in place of
  the layers, with the header `x-partly-done`.

### Repeated requests
- A repeat gets its first reply, so a repeated offer shows the status, `reason` and premium that it
  first had. These are the exceptions:
  - Signing up, logging in and logging out ignore the key. A repeated sign-up gets 409 `taken`, so
    log in. A repeated login gets another token, and a repeated logout gets 401.
  - A read ignores the key.
  - An edit or a pricing of the layers that was saved gets the layers as they are now.
  - If the sender's token has ended, a repeat gets 401 until it's sent with a new one.
  - If the sender has since lost the role that it needs, or the chart is gone, it gets 403 or 404
    even if it was saved. Creating or deleting a chart can always be repeated.
  - Any refusal but a chart's 409 isn't stored, so its repeat is judged afresh. That includes a 400,
    401, 403, 404 or 429, the 409 for creating a 1,001st chart, and 409 `key_reused`.
  - After a 5xx, or a 404 with `x-partly-done`, a write may have been saved. If so, its repeat is
    answered as that of any saved write, and otherwise it's judged afresh.
  - A first reply from before an upgrade lacks the fields that it added, and a 409 from a build that
    didn't store them is judged afresh.
- A key whose write was saved, or got a chart's 409, is used up for a day. Any other request with it
  gets 409 `key_reused`.
- If there's no room to store a 409 for its key, the write gets 507 in its place.
- A deleted chart's stored replies may stay for a day. Each has at most one offer, one person, one
  refusal, or the chart's name, currency and lead.
