Canceling CARIB on 2027-01-08 returns 1,700.00 in cash and 550.00 in credit.
    750.00  Ann's VISA-1    penalty
    350.00  Ann's VISA-1    non-refundable credit FCC-ALASKA-1 (use by 2027-03-02, not transferable)
  1,700.00  Ben's AMEX-2    cash
    200.00  Ann's COMEBACK  promotional credit COMEBACK (use by 2027-01-31, sail by 2027-12-31, not transferable)

Waiting makes this worse from 2027-02-01:
  From            Cash  Credit  Expired   Penalty  No longer refundable
  2027-01-08  1,700.00  550.00     0.00    750.00                  0.00
  2027-02-01  1,700.00  350.00   200.00    750.00                  0.00
  2027-03-03  1,700.00    0.00   550.00    750.00                  0.00
  2027-06-15  1,300.00    0.00   200.00  1,500.00                  0.00
  2027-07-15      0.00  550.00   200.00  2,250.00                550.00
  2027-07-31      0.00    0.00     0.00  3,000.00                  0.00
The last day to do it is 2027-08-14.
