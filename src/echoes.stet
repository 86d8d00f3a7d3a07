// Finds a clause that only says the last one again of other hens, as "so is Dot" does.
import ./names { Name }
import ./reading { Clause }

// Returns the hens of "so is Dot", "as did Dot", "Dot too" or "Dot is too".
pub fn hens_in(clause: Clause) -> List<Name>? {
  tokens = clause.tokens
  at = try tokens.find_where(token => token.term is :names(_))
  :names(hens) = tokens[at].term else panic("it was found so")
  if tokens.size > 3 { return none }
  words = tokens.map(token => if token.term is :names(_) { "*" } else { token.first.key[..] })
  match words {
    ["is" | "are" | "did" | "has", "*"] | ["as", "is" | "are" | "did" | "has", "*"] => hens
    ["*", "too"] | ["*", "is" | "are" | "did" | "has", "too"] => hens
    else => none
  }
}
