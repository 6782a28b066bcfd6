// The seal on a round's answers and true value. Only this module can write `reveal`, so the rest of
// the program has to go through `opened`, whose callers src/main.stet limits. Add nothing here.
import ./quantities { Quantity }

pub sealed Concealed

pub fn conceal(take value: Quantity) -> Concealed<Quantity> {
  claim identical(opened(result), old value)

  Concealed(value)
}

pub fn opened(value: Concealed<Quantity>) -> read Quantity { reveal value }
