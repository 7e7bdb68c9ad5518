# Shared insurance placement chart

This is an HTTP service where brokers work together to place a large risk with several insurers. It
merges their edits into one chart, shows which losses nobody covers yet, and flags any offer whose
terms have changed since the insurer made it.

- A **chart** divides one risk into **layers**. Each layer covers a **band** of loss, such as the
  part from 10 million to 50 million, and can have a **price**, which is a premium and a brokerage.
- The **lead** is the broker who created the chart. The lead adds the other brokers and the
  insurers, and sees the gaps, the premiums and who would pay a loss. Every broker can edit the
  layers and record offers. An insurer sees only its own part.
- An **offer** is the percentage of a layer that an insurer will take. Its **terms** are the band,
  the price and the currency that the insurer was shown. It's **confirmed** while its layer has kept
  those terms. An unconfirmed offer is still listed, but it covers nothing and earns nothing.
- An insurer's **share** is the percentage that it's assigned. If a layer's confirmed offers come to
  over 100%, they're scaled down. A **guaranteed share** is the part of an offer that's never scaled
  down, and the rest of the layer is divided in proportion to what each offered beyond that.

## An example

Build the server and start it. It listens on 127.0.0.1:8080, and keeps its data in data/.

```sh
stet build
tmp/main
```

Then run this in another shell. It needs curl 7.82 or later, and Python 3.

```sh
url=http://127.0.0.1:8080
field() { python3 -c "import json, sys; print(json.load(sys.stdin)['$1'])"; }
join() { curl -s $url/join --json '{"name":"'$1'","password":"a long password"}' | field token; }
as() { token=$1 route=$2; shift 2; curl -s -w '\n' -H "Authorization: Bearer $token" "$url$route" "$@"; }

# Ann creates a chart for losses of up to 50 million, and adds two insurers.
ann=$(join ann) atlas=$(join atlas) boreal=$(join boreal)
chart=/charts/$(as $ann /charts --json '{"name":"Port","currency":"USD","top":50000000}' | field id)
as $ann $chart/people --json '{"name":"atlas","role":"insurer"}'
as $ann $chart/people --json '{"name":"boreal","role":"insurer"}'

# She splits it at 10 million, and prices the upper layer.
terms='"from":10000000,"to":50000000,"price":{"premium":600000,"brokerage":12.5},"currency":"USD"'
as $ann $chart/layers/split --json '{"at":10000000}'
as $ann $chart/layers/price --json "{$terms}"

# The offers come to 120%. Atlas keeps its guaranteed 40%, and Boreal is scaled down to 60%.
as $ann $chart/offers --json "{$terms"',"insurer":"atlas","offered":40,"guaranteed":40}'
as $ann $chart/offers --json "{$terms"',"insurer":"boreal","offered":80}'

# Of a loss of 20 million, Atlas pays 4 million, Boreal pays 6, and the first 10 are uncovered.
as $ann "$chart/loss?amount=20000000"

# Of the premium, Atlas earns 210,000, Boreal earns 315,000, and the brokers keep 75,000.
as $ann $chart/premiums

# She moves the boundary. Atlas sees that its offer is unconfirmed, and both layers are now gaps.
as $ann $chart/layers/move --json '{"from":10000000,"to":15000000}'
as $atlas $chart/participation
as $ann $chart/gaps
```

The names are taken once this has run, so to run it again, start the server with another `DATA`
folder. Read [Running it for real](#running-it-for-real) before you let anyone else reach it.

## What's proved, and what's only tested

`stet prove` checks the proofs, and `stet test --scripts` runs the tests. These things are proved:

- **Shares.** A confirmed offer's share is at most what was offered and at least what was
  guaranteed, and an unconfirmed offer's is 0. A layer's shares add up to its confirmed offers or to
  100%, whichever is less, and scaling down is in proportion to within 0.0001%. An insurer has at
  most one confirmed offer on a layer.
- **Losses.** Layers run from 0 to the top, and never overlap. The payments plus the uncovered
  amount equal the loss exactly, and each confirmed offer pays its share, rounded down to a cent.
  The gaps are exactly the layers whose confirmed offers come to under 100%.
- **Premiums.** Each offer's earnings, and the totals, are as [Premiums](#premiums) describes. In
  each layer and in all, net plus commission plus unplaced plus rounding equals the premium exactly.
  None is negative, and a layer's rounding is at most a cent for each offer.
- **Edits.** A broker's split, move, join, added layer, pricing, offer or withdrawal is taken
  whenever [the rules below](#how-edits-merge) allow it, and changes only what they say. Otherwise
  it gets 409. An offer is saved as it was sent. An added layer changes no share and no payment. The
  lead's correction is always taken, loses no layer, price or offer, and changes no other chart.
- **Terms, on every route,** including any that's added later. A confirmed offer has its layer's
  band and price. It named its chart's currency, or named none and that has never changed. Once it
  has, the chart takes no offer that names none. A saved offer is never edited, and an unconfirmed
  one never becomes confirmed. A change of bands, prices or currency keeps every offer, and
  unconfirms just those that it affects. Any other change, short of deleting the chart, removes at
  most one offer, as told by its id.
- **Roles, on every route.** Only the lead changes a chart's name, currency or people, or deletes
  it, which deletes all that's on it. Only its brokers change its layers and offers. A chart has one
  lead, its creator, for as long as it exists.
- **What's shown.** Brokers, and nobody else, get every layer and offer. The lead, and nobody else,
  gets the gaps, losses and premiums. Everyone on a chart gets the name that's saved for its lead.
  An insurer gets all of its own offers, as brokers see them, and the layers that those overlap.
- **Privacy.** An insurer's replies and refusals from the routes at or under `/charts/:id` depend
  only on the chart's name, currency and lead, its own offers with their statuses and shares, and
  the bands and prices of the layers that those overlap. A stranger's are the same whatever is on
  the chart, or if there's none. Nobody's list of charts depends on any layer or offer.
- **Signing up.** An account is only made by `POST /join`, after the join code's check has passed.
  Given a code, that check passes exactly when the header that it reads is that code.

The proofs have these limits:

- A proof about a particular route covers what it does with a valid request. Signing in, reading and
  validating the request, passing it on and writing the JSON are only tested.
- They take the word of Stet's libraries, such as the store and its accounts, whose other ways to
  make an account are ruled out by name in package.stet. They don't rule out a panic, a full store
  or a rate limit, so a request that the rules accept can still fail. A change is then saved whole
  or not at all.
- An offer or a pricing that names no currency is taken to be in its chart's. On a chart whose
  currency was corrected before they could name one, nothing shows that it was meant to be.
- A chart that was saved before the rule on leads is assumed to have one lead, as the routes of the
  time ensured.
- On a layer that's over 100%, an insurer may be able to work out from its share what the others
  offered in all. The privacy proofs also say nothing of what a reply's timing gives away, and only
  cover a new route once it's listed in src/privacy.stet. Until then, a test fails if that route is
  under `/charts/:id` and doesn't refuse an insurer.

Three things are checked on every change, and aren't proved: a chart has at most 500 people, a
member leads at most 1,000 charts, and a new offer's id isn't in use on its chart.

These things are only tested:

- The tests check the reply to a write that succeeds, which 409 a refused edit gets, and that
  `is_top` is read as meaning the top.
- They create and list charts, and add, list and remove people. They check that the name saved for a
  lead is their account's, and that everyone is shown a corrected name and currency.
- They check which names can sign up and when a token ends. They check that `JOIN_CODE` is read,
  validated and compared with the `Join-Code` header, that a refusal hides whether a name is taken,
  and that the code is never stored, logged or sent back.
- A plain model checks who gets a spare 0.0001%, that no unconfirmed offer is listed twice, and that
  unpriced layers are listed once each, lowest first. It also repeats the edits and sums above.
- They check that a repeated request is only answered while its sender has the role, that little is
  stored for it, and that a write which a chart refused with 409 is refused again for a day.
- They check that the whole server, with its list of charts, its ids and its repeated requests,
  hides other offers, layers and people from an insurer.
- They check that charts from [earlier builds](#upgrading-and-going-back) are read as they should
  be. They also make edits at the same time, crash the server and make its disk fail.

## Routes

Send a token as `Authorization: Bearer TOKEN`. Someone who isn't on a chart gets 404, and the wrong
role gets 403. A refusal is `{"error": code, "message": text}`.

Amounts have up to two decimals, and percentages up to four. A currency is three capital letters. A
price is `{"premium": amount, "brokerage": percentage}`. The premium is for 100% of a layer, and is
above 0. The brokerage is the part of it that brokers keep, and is 0 if it's left out.

| Route | Who | What it does |
|-|-|-|
| `POST /join` | anyone, with the join code if one is set | It takes a `name` and a `password`, and gives a `token`. |
| `POST /login` | anyone | It does the same for an account that exists. |
| `POST /logout` | signed in | It ends the token. |
| `GET /healthz` | anyone | It only says that the server is up. |
| `POST /charts` | signed in | It takes a `name`, a `currency` and a `top`. The chart starts as one layer, from 0 to `top`. |
| `GET /charts` | signed in | It lists 50 of your charts, or up to 200 by `?limit=`. Pass `next` as `?from=` for more. |
| `GET /charts/:id` | on the chart | It gives the `name`, `currency` and `lead`, and your `role`, as the two above do. |
| `PATCH /charts/:id` | lead | It corrects the `name`, the `currency` or both, and gives the chart. |
| `DELETE /charts/:id` | lead | It deletes the chart. |
| `GET /charts/:id/people` | brokers | It lists who is on the chart. |
| `POST /charts/:id/people` | lead | It takes an account's `name`, and a `role` of `broker` or `insurer`. |
| `DELETE /charts/:id/people/:name` | lead | It takes that person off the chart. |
| `GET /charts/:id/layers` | brokers | It gives each layer with its `price` or null, its offers and their shares, and the `unconfirmed` offers. So do the next five. |
| `POST /charts/:id/layers/split` | brokers | It makes a boundary `at` an amount. |
| `POST /charts/:id/layers/move` | brokers | It moves a boundary or the top `from` one amount `to` another. Add `"is_top": true` if you mean the top. |
| `POST /charts/:id/layers/join` | brokers | It removes the boundary `at` an amount. |
| `POST /charts/:id/layers/add` | brokers | It adds an empty layer `from` the top `to` a higher one. |
| `POST /charts/:id/layers/price` | brokers | It takes a layer's `from` and `to`, its new `price` and `currency`, and `was`, the price that you saw, if it had one. |
| `POST /charts/:id/offers` | brokers | It takes `insurer`, `from`, `to`, `offered` and `currency`, and optionally `price`, `guaranteed` and `replaces`. |
| `DELETE /charts/:id/offers/:offer_id` | brokers | It withdraws the offer. |
| `GET /charts/:id/gaps` | lead | It gives each layer that's short, with its `unplaced` percentage. |
| `GET /charts/:id/loss?amount=` | lead | It gives the `payments` and the `uncovered` amount, in all and by layer. |
| `GET /charts/:id/premiums` | lead | It shows where the premiums go, in all, by layer and by insurer. |
| `GET /charts/:id/participation` | insurers | It gives your offers and shares, and the present bands and prices of the layers that they overlap. |

### Accounts

A name can't have a slash or an @, or be over 64 bytes. Names ignore simple differences of case, so
"ANN" is taken once "ann" is. But names that only look alike are separate accounts, as are "Große
Rück" and "GROSSE RÜCK". Nobody verifies a name, so ask an insurer for its own before you add it.

A token lasts until `POST /logout`, or for 30 days however much it's used. An account has at most 20
tokens, and a login beyond that ends the least recently used. A token that has ended gets 401.

### Retrying a write

To retry a write to a chart safely, send an `Idempotency-Key`. For a day, a repeat with that key
gets the first reply, even if that was a 409. To have a refused write judged afresh, or to send a
mended one, use a new key. NOTES.md lists the exceptions, such as signing up.

### How edits merge

Brokers needn't have the latest chart. Each edit says what it was based on, and is merged as it
arrives. A layer whose band changes loses its price. A layer whose band or price changes has its
offers unconfirmed, and changing it back doesn't confirm them.

- A boundary is named by its amount. A move or a join gets 409 if that boundary has gone. So does a
  move of 0, a move that would reach another boundary, a join at 0 or the top, and a split above the
  top. A split at a boundary that's already there succeeds, and changes nothing.
- A move whose `is_top` is true gets 409 `not_the_top`, before any other conflict, if its `from`
  isn't the top. A move without it may move what has become an inner boundary, as when another
  broker has just added a layer.
- Adding a band that's already a layer succeeds, and changes nothing. Any other added layer gets 409
  `not_the_top` if its `from` isn't the top. After that, an added layer or a split gets 409
  `too_many_layers` if it would make a 201st layer.
- A pricing gets 409 `no_such_layer` if its band isn't a layer. If the layer already has that price
  it succeeds, and changes nothing. Otherwise it gets 409 `price_changed` unless `was` is the
  layer's price.
- An offer is confirmed if a layer has its terms when it arrives, and is otherwise kept as
  unconfirmed. Its `reason` is null if it's confirmed. Otherwise it's `band` if its band isn't a
  layer now, `price` if that layer has another price, or else `reconfirm`.
- An offer gets 409 if it isn't for an insurer on the chart, is that insurer's second on that band,
  would take a layer's confirmed guarantees over 100%, or would be the chart's 2,001st.
- To change or reconfirm an offer, record the insurer's new answer with the old one's id in
  `replaces`. That gets 409 if the id is of another insurer's offer.
- Replacing or withdrawing an id that isn't on the chart gets 409 `no_such_offer`. Read the chart
  again, since the offer may have been replaced, and its insurer may still be paying.
- A correction leaves alone a field that's missing or null, and of two to the same field, the last
  stands. A new currency converts nothing, so every band, price and offer keeps its numbers. Those
  are no longer the sums that the insurers agreed to, so every offer is unconfirmed.
- An offer or a pricing whose `currency` is missing or null is in the chart's, until the chart's
  first changes. From then on it gets 409 `currency_needed`, even if the currency is changed back.
  A pricing in another currency than the chart's gets 409 `currency_changed`, even if the layer
  already has that price. Those two come before the chart's other 409s.

### Premiums

Wherever an offer is shown, it has `gross` (its share of the premium), `commission` (the brokerage
on that) and `net` (what's left). The first two are rounded down to a cent. All three are 0 if it's
unconfirmed or has no price. The lead's `GET /charts/:id/premiums` adds up those rounded amounts:

- `layers` has each priced layer, lowest first, with its `from`, `to` and `premium`, its offers'
  total `gross`, `commission` and `net`, `unplaced` (its gap's share of the premium, rounded down)
  and `rounding` (the cents left over). The reply has the same six sums for the whole chart.
- `insurers` has the totals of each insurer that has a confirmed offer on a priced layer, even one
  that earns 0, as in `{"atlas": {"gross": 100.00, "commission": 10.00, "net": 90.00}}`.
- `unpriced` has the `from` and `to` of each layer that has confirmed offers but no price, lowest
  first. The totals miss that cover.

Totals are exact, and can have 17 digits. Read them as decimals, since JavaScript's `JSON.parse`
and other readers that use floats may round one of over 15.

## Running it for real

Set `HOST` and `PORT` to say where the server listens, `DATA` to its folder, and `HOSTS` to the
names that it's reached by.

**Set `JOIN_CODE` on any server that others can reach.** Without it anyone can sign up. With it,
`POST /join` needs exactly that code in a `Join-Code` header, or gets 403 `bad_join_code`. A code is
16 to 200 printable ASCII characters without spaces, and the server won't start with any other
value, even an empty one. Wrong guesses aren't limited, so use a random code, as from
`openssl rand -hex 16`. Setting or changing it leaves existing accounts and tokens alone.

**One member can fill the store, even with a join code set,** by recording offers or by sending many
writes with new keys. Other people's writes then get 507, and their logins can fail too. That can go
on after the member's chart is deleted, since replies are stored for a day.

**`GET /healthz` only says that the server is up.** It gives 200 even while nothing can be saved.

### Backups

To take a backup, stop the server, copy its whole data folder, and start it again. Keep the copy on
another machine, and keep it private, since it holds every chart and account.

```sh
cp -a data backup
```

To restore one, stop the server, move the data folder aside, put a copy of the backup in its place,
and start the server. Whatever was saved after the backup is lost.

```sh
mv data data.old
cp -a backup data
```

**Never copy a backup over a running server.** It may go on answering as if all were well, and leave
data that won't open.

### Upgrading and going back

Data from earlier builds opens as it is. Layers and offers from before there were prices have none.
A chart from before offers could name a currency counts as never having changed its own, even if it
had, and its offers keep their statuses.

Take a backup before an upgrade, if you may want to go back. An earlier build refuses to start on
data that uses what it lacks: a price, an offer that names its currency, or the mark that a currency
has changed. A build that didn't store 409s also misreports a stored one, if it's repeated within
its day. It changes nothing, but answers with a 2xx.
