// The name of a person, booking, payment, credit or ladder. Names are compared exactly.
pub type Name = Text where not it.is_blank(), "can't be blank"
