// What may have become of some eggs.
import /src/mention { Doubt }
import /src/reader/vocabulary { Token }

pub type Fate = collected | used | given | unclear(Doubt)

pub fn Fate.doubt(self) -> Doubt? {
  if self is :unclear(doubt) { doubt } else { none }
}

// Says whether the words after some eggs only take stock of them, as "in the fridge" does.
pub fn is_stock(tail: [Token]) -> Bool {
  tail.any(token => token.term is :stock or token.first.key == "left")
}
