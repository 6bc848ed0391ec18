# Notes

## Open questions
- **Can approval override an exclusion?** "Without approval" could cover both halves of the spec's sentence. Here it covers the price alone: an excluded substitute is refused outright, since it may be an allergy.
- **Who vouches for a seal?** The rider does, at the shop and at the door. Nobody countersigns, so a rider who reports a bag falsely moves the blame.
- **Is a customer's count believed?** Yes. A complaint is decided at once, with no deadline and no test for fraud. It can never get back more than was charged.
- **Who moves the money?** The spec names no payment service, so this one works out the bill and its refunds, and charges no card. There's one currency and one catalog, with no tax or delivery fee.

## Rules that must always hold
1. I'm never sent a substitute that I've excluded.
2. A substitute never makes a line cost me more, unless I approved that very substitute at that price.
3. A rider is never blamed for an item that's missing from a bag they delivered sealed.
4. Each missing unit is refunded or redelivered once, and I never get back more than I was charged for it.
5. I don't pay for what wasn't picked, or for a bag that wasn't handed over.
6. No other customer can see or change my order, and only its own picker and rider write their records.
