Statement on 2027-01-08

Booking ALASKA for Ann, saver fare of 1,800.00: canceled

Booking CARIB for Ann, standard fare of 3,000.00: sails 2027-08-14, 0.00 due
  Moved on 2026-10-07 from the 2026-10-10 sailing, which the line canceled.
  Moved on 2026-11-20 from the 2027-02-06 sailing, where the penalty was 750.00.
  A penalty of 750.00 comes out before anything is returned.
  1,100.00  Ann's VISA-1    non-refundable, from credit FCC-ALASKA-1
    200.00  Ann's COMEBACK  promotional, from credit COMEBACK
  1,700.00  Ben's AMEX-2    refundable

Penalty on ALASKA
  100.00  Ann's VISA-1

                               Paid  Promotional
  On bookings              2,800.00       200.00
  In credits                   0.00         0.00
  Lost in expired credits      0.00         0.00
  Refunded                     0.00         0.00
  Penalties                  100.00         0.00
  Total                    2,900.00       200.00
