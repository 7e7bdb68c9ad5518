# Shared insurance placement chart

An HTTP service where brokers edit one chart of insurers' shares across the layers of a large risk.
It merges their edits, scales down oversubscribed layers around guaranteed shares, and flags offers
whose terms have changed. The lead broker sees the gaps, who would pay a sample loss, and every
insurer's premium. Each insurer sees only its own participation.

## Running it

    stet build
    tmp/main

It listens on 127.0.0.1:8080 and keeps its data in data/. Set `HOST`, `PORT` and `DATA` to change
those, and `HOSTS` to the names that it's reached by.

**Set `JOIN_CODE` on any server that others can reach.** Without it anyone can sign up, and enough
accounts can fill the store. With it, `POST /join` needs exactly that code in a `Join-Code` header,
or gets 403 `bad_join_code`. A code is 16 to 200 printable ASCII characters without spaces, and the
server won't start with any other value, even an empty one. Wrong guesses aren't limited, so use a
random code, as from `openssl rand -hex 16`. Setting or changing it leaves existing accounts alone.

Data from earlier builds opens as it is. But they refuse to start on data that uses what they lack:
a price, an offer that names its currency, or a currency that this build has changed. So take a
backup first if you may want to go back. A build that didn't store 409s also misreports one that
this build stored, if it's repeated within its day: it changes nothing, but answers with a 2xx.

A chart that was saved before offers could name a currency counts as never having changed its own,
even if it had. Until its next change, it takes an offer or a pricing that names none to be in its
present currency. The offers that it already has keep their statuses.

To try a server that has no code, in another shell:

```sh
url=http://127.0.0.1:${PORT:-8080}
field() { python3 -c "import json, sys; print(json.load(sys.stdin)['$1'])"; }
join() { curl -s $url/join --json '{"name":"'$1'","password":"a long password"}' | field token; }
as() { token=$1 route=$2; shift 2; curl -s -w '\n' -H "Authorization: Bearer $token" "$url$route" "$@"; }

ann=$(join ann) atlas=$(join atlas) boreal=$(join boreal)
chart=/charts/$(as $ann /charts --json '{"name":"Port","currency":"USD","top":50000000}' | field id)
as $ann $chart/people --json '{"name":"atlas","role":"insurer"}'
as $ann $chart/people --json '{"name":"boreal","role":"insurer"}'
as $ann $chart/layers/split --json '{"at":10000000}'
as $ann $chart/offers --json '{"insurer":"atlas","from":0,"to":10000000,"offered":40,"guaranteed":40}'
as $ann $chart/offers --json '{"insurer":"boreal","from":0,"to":10000000,"offered":80}'

as $ann "$chart/loss?amount=12000000"  # Atlas pays 4 million, Boreal 6, and 2 are uncovered
as $ann $chart/layers/move --json '{"from":10000000,"to":15000000}'
as $atlas $chart/participation         # its offer is now unconfirmed
as $ann $chart/gaps                    # so both layers are wholly unplaced
```

## Routes

Amounts have up to two decimals, and percentages up to four. Whoever creates a chart is its lead,
who is also one of its brokers. Someone who isn't on a chart gets 404, and the wrong role gets 403.
A refusal is `{"error": code, "message": text}`.

To retry a write to a chart safely, send an `Idempotency-Key`. For a day, a repeat with that key
gets the first reply, even if that was a 409. To have a refused write judged afresh, or to send a
mended one, use a new key. NOTES.md lists the exceptions, such as signing up.

A token lasts until `POST /logout`, or for 30 days however much it's used. An account has at most 20
tokens, and a login beyond that ends the least recently used, so an unused token ends after 20
further logins. A token that has ended gets 401. Log in again for a new one.

A price is `{"premium": amount, "brokerage": percentage}`. The premium is for 100% of a layer, and
is above 0. The brokerage is 0 if it's left out. A currency is three capital letters.

| Route | Who | What it takes or gives |
|-|-|-|
| `POST /join` | anyone, with the join code if one is set | `name`, `password`. Gives a bearer `token` |
| `POST /login` | anyone | The same, for an account that exists |
| `POST /charts` | signed in | `name`, `currency`, `top`. It starts as one layer, from 0 to `top` |
| `GET /charts` | signed in | Your charts, by `?limit=`. Pass `next` as `?from=` for more |
| `GET /charts/:id` | on the chart | Its `name`, `currency` and `lead` (an account's name), and your `role`. The two above give those too |
| `PATCH /charts/:id` | lead | A corrected `name`, `currency` or both. Gives the chart. A new currency unconfirms every offer |
| `DELETE /charts/:id` | lead | |
| `GET /charts/:id/people` | brokers | |
| `POST /charts/:id/people` | lead | An account's `name`, and a `role` of `broker` or `insurer` |
| `DELETE /charts/:id/people/:name` | lead | |
| `GET /charts/:id/layers` | brokers | Each layer with its `price` or null, its offers and their shares, and the `unconfirmed` offers |
| `POST /charts/:id/layers/split` | brokers | `at`, a new boundary. This and the next four give the merged layers |
| `POST /charts/:id/layers/move` | brokers | `from`, a boundary or the top, and `to`. Add `"is_top": true` if you mean the top |
| `POST /charts/:id/layers/join` | brokers | `at`, a boundary to remove |
| `POST /charts/:id/layers/add` | brokers | `from`, the top, and `to`, a higher one. The new layer is empty |
| `POST /charts/:id/layers/price` | brokers | A layer's `from` and `to`, its new `price` and that price's `currency`, and `was`, the price that you saw, if it had one |
| `POST /charts/:id/offers` | brokers | `insurer`, the band `from` and `to`, `offered`, `currency`, and optionally `price`, `guaranteed` and `replaces` |
| `DELETE /charts/:id/offers/:offer_id` | brokers | |
| `GET /charts/:id/gaps` | lead | Each layer that's short, with its `unplaced` percentage |
| `GET /charts/:id/loss?amount=` | lead | The `payments` and the `uncovered` amount, in all and by layer |
| `GET /charts/:id/premiums` | lead | Where the premiums go, in all, by layer and by insurer (see Premiums) |
| `GET /charts/:id/participation` | insurers | Your offers and shares, and the present bands and prices of the layers that they touch |

## How edits merge

Brokers needn't have the latest chart. Each edit says what it was based on, and is merged as it
arrives.

- A boundary is named by its amount. A move or a join gets 409 if that boundary has gone, and so
  does a move that would reach another boundary.
- A move whose `is_top` is true gets 409 `not_the_top`, before any other conflict, if its `from`
  isn't the top. A move without it may move what has become an inner boundary, as when another
  broker has just added a layer, and so cost that layer its price and unconfirm its offers.
- An added layer gets 409 if its `from` is no longer the top, unless exactly that band is already a
  layer. Then it succeeds, and changes nothing.
- A pricing gets 409 `no_such_layer` if its band isn't a layer. If the layer already has that price
  it succeeds, and changes nothing. Otherwise it gets 409 `price_changed` unless `was` is the
  layer's price. A layer whose band changes loses its price.
- An offer names the band, the price and the currency that the insurer was shown. It's confirmed if
  a layer has all three when it arrives, and until one of them changes. Otherwise it's kept as
  unconfirmed, and is assigned nothing.
- An offer or a pricing whose `currency` is missing or null is in the chart's, until the chart's
  first changes. From then on it gets 409 `currency_needed`, even if the currency is changed back.
  A pricing in another currency than the chart's gets 409 `currency_changed`, even if the layer
  already has that price. Those two come before the chart's other 409s.
- An offer's `reason` is null if it's confirmed. Otherwise it's `band` if its band isn't a layer
  now, `price` if that layer has another price, or else `reconfirm`.
- To change or reconfirm an offer, record the insurer's new answer with the old one's id in
  `replaces`. That gets 409 if another broker has replaced or withdrawn it first.
- Withdrawing an id that isn't on the chart gets that same 409, `no_such_offer`. Read the chart
  again, since the offer may have been replaced, and its insurer may still be paying.
- A correction leaves alone a field that's missing or null, and of two to the same field, the last
  stands. A new currency converts nothing: every band, price and offer keeps its numbers. But those
  are no longer the sums that the insurers agreed to, so every offer is unconfirmed until it's
  recorded again.

If a layer's confirmed offers come to over 100%, each gets its `guaranteed` part, and the rest of
the layer is divided in proportion to what each offered beyond that.

## Premiums

Wherever an offer is shown, it has `gross` (its assigned share of the premium), `commission` (the
brokerage on that) and `net` (what's left). The first two are rounded down to a cent. All three are
0 if it's unconfirmed or has no price.

The lead's `GET /charts/:id/premiums` gives:

- `layers`: each priced layer, lowest first, with its `from`, `to` and `premium`, its offers' total
  `gross`, `commission` and `net`, `unplaced` (its gap's share of the premium, rounded down) and
  `rounding` (the cents left over).
- The same six sums for the whole chart.
- `insurers`: the totals of each insurer that has a confirmed offer on a priced layer, as in
  `{"atlas": {"gross": 100.00, "commission": 10.00, "net": 90.00}}`.
- `unpriced`: the `from` and `to` of each layer that has confirmed offers but no price, lowest
  first. The totals miss that cover.

Totals are exact, and can have 17 digits. Read them as decimals, since JavaScript's `JSON.parse`
and other readers that use floats may round one of over 15.

## What's proved, and what's tested

These limits apply to everything that's called proved:

- A proof about a particular route covers what it does with a valid request. Signing in, reading and
  validating the request, passing it on and writing the JSON are only tested.
- The proofs take the word of Stet's libraries, such as the store and its accounts. They don't rule
  out a panic, a full store or a rate limit, so a request that the rules accept can still fail. A
  change is then saved whole or not at all.
- An offer or a pricing that names no currency is taken to be in its chart's. On a chart whose
  currency was corrected before they could name one, nothing shows that it was meant to be.

**Proved of shares and losses,** for every chart and loss:

- A confirmed offer's share is at most what was offered and at least what was guaranteed. A layer's
  shares add up to its confirmed offers or to 100%, whichever is less. When a layer is scaled down,
  what the guarantees leave is divided in proportion to what each offered beyond its guarantee, to
  within 0.0001%. An insurer has at most one confirmed offer on a layer.
- Layers run from 0 to the top, and never overlap.
- A confirmed offer names exactly its layer's band and price. An unconfirmed offer's share is 0.
- The insurers' payments plus the uncovered amount equal the loss exactly. In every layer that the
  loss reaches, each confirmed offer pays its assigned share, rounded down to a cent, and no other
  offer pays. So beyond its gap, a layer leaves at most a cent uncovered for each offer.
- The gaps are exactly the layers whose confirmed offers come to under 100%.

**Proved of premiums,** for every chart:

- An offer's gross is its share of the premium, and its commission is the brokerage on that, each
  rounded down to a cent. Its net is the rest. An unconfirmed or unpriced offer earns nothing.
- In each layer and in all, net plus commission plus unplaced plus rounding equals the premium
  exactly, and none is negative. A layer's unplaced premium is its gap's share, rounded down, and
  its rounding is at most a cent for each offer.
- Each priced layer is listed once, lowest first, with its offers' totals, and the chart's sums add
  up those layers.
- `insurers` has exactly those with a confirmed, priced offer, each with its offers' totals.
  `unpriced` has exactly the layers with confirmed offers and no price.

**Proved of each edit:**

- A broker's split, move or join changes only the boundary that it names, and loses no offer. The
  layers that it changes lose their prices, and their offers become unconfirmed. Other layers keep
  both. It's only refused if it moves or removes a boundary that isn't there, splits above the top,
  moves a boundary to or past another, moves 0, removes 0 or the top, makes a 201st layer, or is
  meant for the top and names another amount. A move that's meant for the top moves nothing else.
- A layer that a broker adds starts with no offers or price. It changes no other layer, no offer's
  status or share, and no insurer's payment for any loss. Adding a band that's already a layer
  succeeds, and changes nothing. Any other band is accepted exactly when it starts at the top and
  wouldn't be the 201st layer.
- A broker's pricing has to name the chart's currency, or none if that has never changed. It's then
  accepted exactly when its band is a layer whose price is `was`, or is already the new price. In
  the second case nothing changes. A new price unconfirms all of that layer's offers, confirms none
  and loses none, and changes no other layer.
- A broker's offer is saved as it was sent, and is confirmed exactly when a layer has its band and
  price, and it names no other currency than the chart's. It's only refused if it names no currency
  once the chart's has changed, isn't for an insurer on the chart, is that insurer's second on that
  band, takes a layer's confirmed guarantees over 100%, would be the 2,001st, or replaces something
  other than that insurer's offer. A broker can withdraw any offer, and is refused any other id.
- When one of those edits refuses a broker, it's with 409.
- Recording, replacing or withdrawing an offer loses none but the one that the request names. It
  changes no other offer's status, and no layer's band or price.
- The lead's correction is accepted, and anyone else's is refused and changes nothing. It saves each
  field that was sent and keeps the other, and changes no chart's people and no other chart. If the
  currency stays, so does every layer and offer.

**Proved of every route,** including any that's added later:

- Only the lead changes a chart's name, currency or people, or deletes it. Only its brokers change
  its layers and offers. Deleting a chart deletes its people, layers and offers.
- A saved offer is never edited, and an unconfirmed one never becomes confirmed. It can only be
  replaced by a new one.
- A change of currency keeps every band, price and offer, adds no offer, and leaves none confirmed.
- A confirmed offer named its chart's currency, or named none and that currency has never changed.
  Once it has changed, even back, the chart takes no offer that names none.
- A change of bands or prices adds no offer and loses none. It unconfirms the offers on the layers
  that it changes, and no others.
- Any other change, short of deleting the chart, removes at most one offer, as told by its id, and
  leaves the status of the rest alone.
- A chart has exactly one lead, its creator, for as long as it exists. That's also checked on every
  change. A chart that was saved before this rule is assumed to have one lead, as the routes of the
  time ensured.

**Proved of signing up:** an account is only made by `POST /join`, after the join code's check has
passed. Given a code, that check passes exactly when the header that it reads is that code. The
library's other ways to make an account are ruled out by name, in package.stet.

**Proved of what's shown:**

- Everyone on a chart gets the name that's saved for its lead.
- Brokers, and nobody else, get every saved layer with its price and totals, and every offer with
  its price, status, reason, share and premium. The lead, and nobody else, gets the saved chart's
  gaps, losses and premiums.
- An insurer gets all of its own offers and no others, with the price, status, reason, share and
  premium that brokers see, and the band and price of each layer that they touch.
- An insurer's replies from the routes at or under `/charts/:id`, including refusals, depend only on
  the chart's name, currency and lead, its own offers with their statuses and shares, and the bands
  and prices of the layers that those overlap. Others' offers can only show through its share, and
  only on an oversubscribed layer. There it may be able to work out what the others offered in all.
- A stranger's replies from those routes are the same whatever is on the chart, or if there's none.
- Nobody's list of charts depends on any layer or offer.

The last three are in src/privacy.stet. They say nothing of what a reply's timing gives away, and
only cover a new route once it's listed there. Until then, a test fails if that route is under
`/charts/:id` and doesn't refuse an insurer.

**Checked at run time,** on every change, and not proved: a chart has at most 500 people, a member
leads at most 1,000 charts, and a new offer's id isn't in use on its chart.

**Only tested:**

- The routes' sign-in, validation and JSON, the reply to a write that succeeds, and which 409 a
  broker's refused edit gets. That includes reading `is_top` as meaning the top.
- When a token ends.
- Reading and validating `JOIN_CODE`, that the check is given that code and reads `Join-Code`, that
  a refusal hides whether a name is taken, and that the code is never stored, logged or sent back.
- Creating and listing charts, that the name saved for a lead is their account's, and adding,
  listing and removing people.
- That everyone on a chart is shown its corrected name and currency.
- Who gets a spare 0.0001%, that no unconfirmed offer is listed twice, and that unpriced layers are
  listed once each, lowest first. A plain model checks those, along with the edits and calculations
  above.
- That a chart which was saved before there were prices is read with none, and that one from before
  offers named a currency is read as never having changed its own.
- That the whole server, with its list of charts, its ids and its repeated requests, hides other
  offers, layers and people from an insurer.
- That a repeated request is only answered while its sender has the role, and that little is stored
  for it.
- That a write which a chart refused with 409 gets the same refusal when it's repeated within a day,
  and isn't carried out.
- Edits made at the same time, and what survives a crash or a disk fault.
