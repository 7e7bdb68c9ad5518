# Reviews

## 2027-01-08, at 110dbb9

I found no wrong share, gap, payment or premium, no lost write and no panic. The two bugs are
small, and are about signing in. The first question for the owner matters more than either.

### What I tried

All on the built server, except a token's expiry, which was on a simulated clock.

- 12,000 random edits, pricings, offers and changes of currency, with kills and restarts. After
  each, the layers, gaps, a loss, the premiums and an insurer's view matched a model that I wrote
  with exact fractions. The inputs had ties, single cents and the largest amounts.
- Odd names, numbers, JSON, join codes and idempotency keys, and a key reused for another request.
- A chart of 200 layers, 500 people and 2,000 offers, with 499 on a layer. Each request that I timed
  took under 40 ms. Paging through 1,000 charts while deleting some missed none.
- Offers racing with a correction or with their insurer's removal, and one key sent four times at
  once. A kill during 1,500 offers lost none that was acknowledged, and retrying doubled none.
- Data reached through a link opens. A second server on it, or a journal cut short, is refused.

### Bugs, worst first

1. **A token stops working without a logout.**
   - Input: sign up, keep that token, and log in 20 more times without using it. Then send it to
     `GET /charts`. Or sign up, and use the token on day 29 and again on day 31.
   - Right answer: 200. README.md says that a token lasts "until `POST /logout`", and neither it nor
     NOTES.md gives another limit. So a client that's written from them stops working after a month.
   - What it did: 401 after the 20th login (200 after 19), and 401 on day 31 (200 on day 29).
2. **A repeated sign-up is told that its name is taken.**
   - Input: `POST /join` with `{"name":"kk","password":"a long password"}` and
     `Idempotency-Key: jk`, twice, as after a lost reply.
   - Right answer: the first reply. README.md says that a key makes a write safe to retry, and
     NOTES.md's exceptions to "gets its first reply" don't include signing up.
   - What it did: 200, and then 409 `taken`, just as if someone else had the name. Logging in works.
     With a key, a repeated `POST /login` also gets another token, and `POST /logout` gets 401.

### For the owner to decide, worst first

README.md or NOTES.md names each of these, and each could hurt a user.

1. **An offer made in the old currency counts as cover in the new one, if it arrives late.** A USD
   chart has 10m–50m priced at 600,000. Ann corrects it to GBP. Bo, who hasn't seen that, records
   Boreal's 40% of the USD layer. It's confirmed with a gross of 240,000, and Boreal is shown paying
   GBP 4m of a 20m loss, which it never offered. A late `replaces` is confirmed too. Nobody is
   warned, and Bo can't guard against it, since a `currency` in the offer gets 400. Sent at the same
   time as the correction, 84 of 150 offers ended confirmed. SPEC.md says that an offer on changed
   terms is unconfirmed, and so does rule 3 in NOTES.md. Should an offer and a pricing name their
   currency?
2. **One mistyped currency unconfirms the whole placement, with no undo.** After USD to GBP and back
   to USD, every layer was a 100% gap. Up to 2,000 offers then have to be recorded again, one by
   one. The reply is a plain 200, and an offer just says `reconfirm`, with no sign of the currency
   that it was made in. Is that right for a lead who only meant to mend a label?
3. **A late move of the top redraws another broker's new layer.** The top is 50m. Bo adds 50m–100m,
   prices it and places it. Ann, who hasn't seen that, raises the top from 50m to 60m. She gets 200,
   the layers are 0–60m and 60m–100m, Bo's price is gone and his offer is unconfirmed. A late `add`
   gets 409 when the top has changed. Should a late move of the top?
4. **Anyone with an account can pose as a lead or an insurer.** "аnn", with a Cyrillic а, signed up
   beside "ann" and put Atlas on a chart of the same name. The two look alike in Atlas's list, and
   an insurer can't leave a chart. "Munich Re" with one space and with two are separate accounts
   too, and whoever registers an insurer's name first gets the seat that was meant for it.
5. **One member can stop everyone's writes, within the limits.** With `STET_MEMORY=64M`, one lead
   recorded 153,000 offers on its own charts in 140 s. Another lead's offer then got 507, though
   reads worked. The limits allow a lead 2,000,000 offers, and a join code doesn't stop a member.
6. **A scaled share gives away the rivals' total.** Atlas offered 80% and was shown 57.1429%, so it
   can tell that the others offered 60%, if none has a guarantee. With one rival, that's its offer.

## 2027-01-08, at 5493976

A second review of the same code, which looked where the one above didn't. I found one small bug,
in retries, and no wrong share, gap, payment or premium, and no panic. I didn't try the two bugs
above again, and no code has changed since they were found.

### What I tried

All on the built server.

- Data from two earlier builds (45f612c and e1e25d2), upgraded, corrected and rolled back. Tokens,
  keys and offers carried over. Once a layer had a price, both refused to start, as README.md says.
- 64 brokers at once on a chart of 200 layers and 2,000 offers, recording them all again after each
  of five changes of currency. Each round took about 4 s, and a kill afterward changed nothing.
  Then 400 callers at once. No request failed, and another lead's edits each took under a second.
- A limit on the size of files, in place of a full disk, and a data folder that was deleted, moved
  or overwritten while in use. At the limit, just the acknowledged offers were kept.
- Keys on writes that were refused or changed nothing, and repeats after a restart or a new login.
- About 500 account names with punctuation, accents and odd cases. Each that could sign up could be
  added to a chart and removed by its name.
- Odd amounts and cursors in a query, odd paths, methods and headers, a logout followed by a kill,
  and README.md's example as it's written.

### Bug

1. **A refused write is carried out when it's repeated with its key, and can bring back an offer
   that was withdrawn.** It takes a lost reply, and another broker's edit before the retry.
   - Input: Cy records Atlas's 40% of 10m–50m. Bo sends the same offer with `Idempotency-Key: o`,
     and his 409 `offer_exists` is lost. Atlas pulls out, and Cy withdraws the offer. Bo's client
     repeats its request, with the same key.
   - Right answer: 409 `offer_exists`, and no offer. NOTES.md says that a repeat within a day "gets
     its first reply", and a refusal isn't among its exceptions.
   - What it did: 201 and `confirmed`, with Atlas shown paying 4m of a 20m loss. Likewise a join at
     10m got 409 `no_such_boundary`. Once that boundary was moved back, its repeat got 200, and
     removed a layer that had since been priced and placed.

### For the owner to decide, worst first

These are in addition to the six above.

1. **A withdrawal that crosses with a replacement looks as if it's already done.** Bo withdraws
   Atlas's 40%, just after Cy has recorded it again with `replaces`. Bo gets 404 `not_found`, word
   for word what he'd get if it had been withdrawn, but Atlas still pays 4m of a 20m loss. A late
   `replaces` is told to read the chart again. Should a late withdrawal be?
2. **One member can stop everyone from logging in, and deleting their chart doesn't mend it.** This
   is a quicker form of question 5 above. With `STET_MEMORY=64M`, a lead sent 33,000 corrections to
   one empty chart in 6 s, each with a 200-character name and a new key. Another lead's login then
   got 503. It still did after that chart was deleted and the server was restarted. Her existing
   token worked. NOTES.md lets a deleted chart's stored replies stay for a day.
3. **`GET /healthz` says `ok` while nothing can be saved.** It gave 200 with the data folder gone
   and every offer getting 503, at the limit on files with offers getting 507, and while logins
   failed as above. README.md doesn't mention the route. Is it meant for monitoring?
4. **Restoring a backup over a running server looks as if it worked.** I copied an earlier copy of
   the data's files over them with `cp`. The next eight offers got 201, and the server stopped
   cleanly. It then refused to start, with "the journal is damaged". README.md says to take a
   backup, but not how to take or restore one.
5. **A late offer escapes the rule on changing a layer back.** Atlas and Boreal both offer on
   10m–50m at 600,000, and only Atlas's is recorded before Ann prices it 500,000 and then 600,000
   again. Atlas's is unconfirmed, and Boreal's is confirmed when it arrives. README.md allows that,
   but rule 3 in NOTES.md asks that the layer has *kept* the price that the offer was made on.
6. **Some insurers can't sign up under their names, and aren't told why.** "Tryg Forsikring A/S"
   and a name of 22 Japanese characters each get "that isn't a valid name". A slash is refused, and
   so is a name of over 64 bytes, but NOTES.md only rules out @. It also says that names ignore
   case, yet "Große Rück" and "GROSSE RÜCK" are separate accounts, and so are "Türkiye Sigorta" and
   "TÜRKİYE SİGORTA".
