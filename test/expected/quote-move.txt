Moving CARIB to the 2027-12-04 sailing on 2027-01-08 returns 400.00 in cash and 200.00 in credit.
  400.00  Ben's AMEX-2    cash
  200.00  Ann's COMEBACK  promotional credit COMEBACK (use by 2027-01-31, sail by 2027-12-31, not transferable)
A penalty of 750.00 travels with it.
Canceling right after would return 1,300.00 in cash and 350.00 in credit.
After this move, canceling gets worse from 2027-03-03.

Waiting makes this worse from 2027-02-01:
  From          Cash  Credit  Expired  Penalty  Penalty that travels  No longer refundable
  2027-01-08  400.00  200.00     0.00     0.00                750.00                  0.00
  2027-02-01  400.00    0.00   200.00     0.00                750.00                  0.00
  2027-06-15  400.00    0.00   200.00     0.00              1,500.00                  0.00
  2027-07-15    0.00  400.00   200.00     0.00              2,250.00              1,700.00
  2027-07-31    0.00    0.00     0.00   600.00              2,400.00              1,300.00
The last day to do it is 2027-08-14.
