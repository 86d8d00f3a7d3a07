// Finds a clause that only says the last one again of other hens, as "so is Dot" does.
import /src/reader/clauses { Clause }
import /src/reader/phrases/names { Name }

// Returns the hens of "so is Dot", "as did Dot", "Dot too" or "Dot is too".
pub fn hens_in(clause: Clause) -> List<Name>? { hens_with(clause, ["is", "are", "did", "has"]) }

// After "lays", "so does Dot" will do as well.
pub fn layers_in(clause: Clause) -> List<Name>? {
  hens_in(clause) else hens_with(clause, ["does", "do"])
}

// Says whether it's "so does", "also does" or the like, whoever it speaks of.
pub fn says_so_does(clause: Clause) -> Bool {
  tokens = clause.tokens
  verb = tokens.find_where(token => token.first.key is "does" | "do") else return false
  verb == 0 and tokens[0].span.start > clause.sentence.start
    or tokens.any(token => token.first.key is "as" | "also" | "too" | "same")
}

fn hens_with(clause: Clause, verbs: [Str]) -> List<Name>? {
  tokens = clause.tokens
  at = try tokens.find_where(token => token.term is :names(_))
  :names(hens) = tokens[at].term else panic("it was found so")

  // "Too young" begins as "too" does.
  if tokens.size > 3 or tokens.any(token => token.term is :news(:stops(_))) { return none }
  words = tokens.map(token => if token.term is :names(_) { "*" } else { token.first.key[..] })
  match words {
    ["*", "too"] => hens
    [verb, "*"] | ["as", verb, "*"] | ["*", verb, "too"] if verbs.has(verb) => hens
    else => none
  }
}
