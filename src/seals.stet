// An answer or a true value, which is sealed as soon as it's read. Other modules can't compare it,
// print it or look inside it, except by `Sealed.open`, whose callers src/main.stet limits. So
// whatever they send can depend only on its dimension.
import ./dimensions { Dimension }
import ./quantities { Quantity }

sealed Concealed

fn opened(value: Concealed<Quantity>) -> read Quantity { reveal value }

pub type Sealed { pub readonly dimension: Dimension, quantity: Concealed<Quantity> }
  claim @dimension == opened(@quantity).dimension()

pub fn Sealed.parse(text: Str) -> Sealed {
  claim if succeeds { result.is_reading_of(text) }

  seal(quantities.parse(text))
}

fn seal(take quantity: Quantity) -> Sealed {
  // Adding zero turns an exponent of -0 into 0, or its sign could tell Hz from /s.
  Sealed { dimension: quantity.dimension() + dimensions.number, quantity: Concealed(quantity) }
}

pub fn Sealed.open(self) -> read Quantity { opened(@quantity) }

// Whether this holds what all of the text reads as.
pub spec fn Sealed.is_reading_of(self, text: Str) -> Bool {
  quantities.parse(text) returns reading
    and identical(@open(), reading)
    and identical(self, seal(reading))
}

// Any two values of one dimension are the same outside their seals.
pub proof fn shows_only_the_dimension(one: Quantity, other: Quantity) {
  require one.dimension() == other.dimension()
  claim identical(seal(one), Sealed { ..seal(other), quantity: seal(one).quantity })
}
