Trace on 2027-08-03

Payment VISA-1: 1,200.00, owned by Ann
  2026-01-10  1,200.00  into booking ALASKA
  2026-03-02  1,200.00  marked no longer refundable on booking ALASKA
  2026-03-02    100.00  booking ALASKA -> penalty on ALASKA
  2026-03-02  1,100.00  booking ALASKA -> credit FCC-ALASKA-1
  2026-04-01  1,100.00  credit FCC-ALASKA-1 -> booking CARIB
  2027-08-02  1,100.00  booking CARIB -> credit FCC-CARIB-1
  now           100.00  penalty on ALASKA
  now         1,100.00  credit FCC-CARIB-1 (non-refundable, use by 2028-08-02, not transferable)

Promotion COMEBACK: 200.00, owned by Ann
  2026-03-20  200.00  into credit COMEBACK
  2026-04-01  200.00  credit COMEBACK -> booking CARIB
  2027-08-02  200.00  booking CARIB -> credit FCC-CARIB-3
  now         200.00  credit FCC-CARIB-3 (promotional, use by 2028-08-02, sail by 2028-08-02, not transferable)

Payment AMEX-2: 1,700.00, owned by Ben
  2026-06-15  1,700.00  into booking CARIB
  2027-07-20  1,700.00  marked no longer refundable on booking CARIB
  2027-08-01  1,700.00  marked refundable on booking CARIB
  2027-08-02  1,700.00  booking CARIB -> credit FCC-CARIB-2
  2027-08-03  1,700.00  credit FCC-CARIB-2 -> refund
  now         1,700.00  refund
