import ./fixtures { day, standard }

fn trip_on(sails: Int, fare: PositiveAmount = 1000) -> Trip {
  Trip { sails: day(sails), fare, ladder: standard() }
}

test "a penalty travels until the new sailing's ladder overtakes it" {
  var booking = Booking("Ann", trip_on(100))
  booking.move(day(40), trip_on(400), 0, 0)
  booking.move(day(41), trip_on(800), 0, 0)
  expect booking.penalty(day(each(41, 769))) == 500
  expect booking.penalty(day(770)) == 750
}

test "what's charged at a move doesn't travel too" {
  var booking = Booking("Ann", trip_on(100))
  booking.move(day(40), trip_on(400, fare: 200), 300, from_paid: 300)
  expect (booking.charged, booking.penalty(day(40))) == (300, 200)
}

test "the line's cancellation erases the penalty, and the booking outlives its sailing" {
  var booking = Booking("Ann", trip_on(100))
  booking.move(day(40), trip_on(200), 0, 0)
  booking.cancel_by_line()
  booking.check_open(day(300))
  expect booking.check_active(day(195)) fails :canceled_by_line
  expect not booking.is_credit_only(day(195))
  booking.move(day(300), trip_on(800), 0, 0)
  expect booking.penalty(day(300)) == 0
}

test "a booking is open through its sailing day, unless it's canceled" {
  var booking = Booking("Ann", trip_on(100))
  booking.check_open(day(100))
  expect booking.check_open(day(101)) fails :sailed(_)
  booking.cancel(0)
  expect booking.check_open(day(50)) fails :already_canceled
}
