# Notes

## Open questions
SPEC.md is a brief, so each of these was decided without the owner.

- **Does a night package expire?** It's sold for no more than what's left of that night. Minutes
  that go unused after that, as in a power cut, stay owed, and still apply only in its hours.
- **What did a payment buy, when it fits several prices?** Whatever leaves the least use unpaid. So
  a cheap rate that's only for some customers can hide an overrun, unless the payment names its
  price.
- **Who moved seats?** The logs name nobody, so a chain of sessions is a guess from times and credit.
  The report shows each guess, and a customer's name on the sessions overrules it.
- **Is unpaid use part of a shift's expected cash?** No. The cash is what the notebook says was
  taken, and unpaid use is shown beside it.

## Rules that must always hold
1. A minute that was bought covers at most one minute on one computer.
2. A power cut never uses up a customer's credit.
3. A night package pays only for minutes in its hours.
4. Every payment in the notebook is in the shift totals exactly once.
5. No bought minute goes missing: it's either used or still owed.
6. No minute on a computer goes missing: it's paid for, in a power cut, or reported as unpaid.
7. No minute is called unpaid while its visit has credit left that could pay for it.
